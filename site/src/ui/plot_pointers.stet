// What a mouse, a finger or the wheel does on the chart.
import extra/gestures
import /site/src/download { Ms }
import /site/src/frame { whole }
import /site/src/study
import /site/src/viewport
import ./measuring { Span }

pub const row_pixels = 26

// The chart's three parts, from the top down.
pub type Band = ruler | tracks | strip

// A measuring drag remembers what it replaced, to put that back if it's interrupted.
type Drag = slides | measures(anchor: Ms, replaced: Span?)

var pointers = gestures.Pointers.new()
var drag = Drag.slides

pub fn press(band: Band, event: PointerEvent) {
  if event.button != 0 { return }
  @pointers.press(event)
  if @pointers.count() > 1 {
    abandon_measuring()
  } else if band != :ruler and not event.shift {
    @drag = :measures(measuring.moment_at(event.x, row_under(band, event)), measuring.span)
  }
}

pub fn move(band: Band, event: PointerEvent) {
  motion = @pointers.move(event) else return
  match @drag {
    :slides => viewport.follow(motion)
    :measures(anchor, _) =>
      measuring.measure(anchor, measuring.moment_at(event.x, row_under(band, event)))
  }
}

pub fn lift(band: Band, event: PointerEvent) {
  is_tap = @pointers.lift(event)
  @drag = :slides
  if is_tap and row_under(band, event) is some(row) {
    if row < study.recording.files.size { study.toggle_selection(row) } else { study.select(none) }
  }
}

pub fn cancel(event: PointerEvent) {
  @pointers.cancel(event)
  abandon_measuring()
}

// A plain turn of the wheel is left to scroll the rows.
pub fn turn_wheel(event: PointerEvent) {
  motion = gestures.wheel(event)
  if motion.scale == 1.0 and motion.dx.abs() <= motion.dy.abs() { return }
  event.prevent_default()
  viewport.follow(motion)
}

fn abandon_measuring() {
  if @drag is :measures(_, replaced) {
    measuring.measure(replaced?.from else 0, replaced?.to else 0)
  }

  @drag = :slides
}

fn row_under(band: Band, event: PointerEvent) -> Size? {
  if band == :tracks { Size.of(whole(event.y).floor_div(row_pixels)) } else { none }
}
