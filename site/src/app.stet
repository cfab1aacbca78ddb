import browser
import widgets/dialog
import widgets/toasts
import ./chart { Chart, Legend }
import ./commands
import ./gauge { ForecastsToTry, Gauge }
import ./gestures
import ./masthead { Masthead }
import ./printer { BrowserPrinter, Printer }
import ./reference { Reference }
import ./refusals { Refusals }
import ./remark_views { RemarkList }
import ./scroller { Scroller }
import ./tow_panel { TowPanel }
import ./typing

with Printer = BrowserPrinter {}

view Page() {
  <main class="sheet light" on.mount={watch(element)} on.keydown={commands.press(event)}>
    <Masthead/>
    <div class="desk">
      <div>
        <Scroller>
          <Chart/>
          <Gauge/>
        </Scroller>
        <div class="footing">
          <Legend/>
          <ForecastsToTry/>
        </div>
      </div>
      <div class="beside"><TowPanel/></div>
      <RemarkList/>
    </div>
    <Reference/>
    <Refusals/>
    <dialog.ConfirmDialog/>
    <toasts.ToastList/>
  </main>
}

fn watch(sheet: HTMLElement) {
  typing.watch(sheet)
  gestures.watch(sheet)
}
