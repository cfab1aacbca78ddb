import widgets/toasts
import ./chart { Chart }
import ./commands
import ./masthead { Masthead }
import ./remark_views { RemarkList }
import ./tow_panel { TowPanel }

view Page() {
  <main class="sheet light" on.keydown={commands.press(event)}>
    <Masthead/>
    <div class="desk">
      <div>
        <Chart/>
        <RemarkList/>
      </div>
      <TowPanel/>
    </div>
    <toasts.ToastList/>
  </main>
}
