// What part of the load the chart shows.
import page
import extra/gestures { Motion }
import ./frame { Frame, whole }
import ./study

const pixels_per_tick = 70.0

pub var plot_width = 800.0

// With none, the chart shows everything, even as an estimate makes that longer.
var zoom: Frame? = none

live everything = Frame.around(0, max(study.recorded.last_moment(), study.estimate.last_moment()))
pub live shown = (@zoom else @everything).within(@everything)
pub live is_zoomed = @shown.length < @everything.length
pub live ticks = @shown.ticks(whole(@plot_width / pixels_per_tick))

pub fn follow_width(selector: Str) {
  await page.watch_rect(selector, box => if box is some(it) and it.width > 0.0 {
    @plot_width = it.width
  })
}

task start_whole {
  restart on study.current

  show_all()
}

pub fn show_all() { @zoom = none }

pub fn show(from: Int, to: Int) { settle(Frame.around(from, to)) }

pub fn zoom_by(scale: F64) { settle(@shown.zoomed(scale, 0.5)) }

pub fn slide_by(widths: F64) { settle(@shown.slid(widths)) }

pub fn follow(motion: Motion) {
  // Two fingers that meet give a scale of 0.
  scale = motion.scale.clamp(0.1, 10.0)
  settle(@shown.slid(-motion.dx / @plot_width).zoomed(scale, motion.x / @plot_width))
}

fn settle(frame: Frame) {
  @zoom = if frame.length < @everything.length { frame.within(@everything) } else { none }
}

pub fn pixels_after(moment: Int) -> F64 { (100.0 - @shown.percent(moment)) * @plot_width / 100.0 }
