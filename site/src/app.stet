import ./chart { Chart }
import ./masthead { Masthead }
import ./remark_views { RemarkList }

view Page() {
  <main class="sheet light">
    <Masthead/>
    <Chart/>
    <RemarkList/>
  </main>
}
