import ./chart { Chart }
import ./commands
import ./masthead { Masthead }
import ./remark_views { RemarkList }

view Page() {
  <main class="sheet light" on.keydown={commands.press(event)}>
    <Masthead/>
    <Chart/>
    <RemarkList/>
  </main>
}
