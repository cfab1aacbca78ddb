import ./chart { Chart }

view Page() {
  <main class="sheet light">
    <h1>"Falling River Voyage Planner"</h1>
    <Chart/>
  </main>
}
