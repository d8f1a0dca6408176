// What part of the load the chart shows.
import page
import ./frame { Frame, whole }
import ./study

const pixels_per_tick = 80.0

pub var plot_width = 800.0

pub live shown = Frame.around(max(study.recorded.last_moment(), study.estimate.last_moment()))
pub live ticks = @shown.ticks(whole(@plot_width / pixels_per_tick))

pub fn follow_width(selector: Str) {
  await page.watch_rect(selector, box => if box is some(it) and it.width > 0.0 {
    @plot_width = it.width
  })
}

pub fn pixels_after(moment: Int) -> F64 { (100.0 - @shown.percent(moment)) * @plot_width / 100.0 }
