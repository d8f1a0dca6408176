import icons { Icon }
import widgets/tooltips
import ./ui/chart { Chart, Legend }

view Page() {
  <div class="app">
    <header class="top">
      <h1><Icon name={icons.chart_no_axes_gantt}/>"Page Load Waterfall"</h1>
    </header>
    <main>
      <section class="stage"><Chart/><Legend/></section>
    </main>
    <tooltips.Tooltips/>
  </div>
}
