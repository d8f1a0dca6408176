// What a mouse, a finger or the wheel does on the chart.
import extra/gestures
import /site/src/viewport

var pointers = gestures.Pointers.new()

pub fn press(event: PointerEvent) {
  if event.button != 0 { return }
  @pointers.press(event)
}

pub fn move(event: PointerEvent) {
  motion = @pointers.move(event) else return
  viewport.follow(motion)
}

pub fn lift(event: PointerEvent) { @pointers.lift(event) }

pub fn cancel(event: PointerEvent) { @pointers.cancel(event) }

// A plain turn of the wheel is left to scroll the rows.
pub fn turn_wheel(event: PointerEvent) {
  motion = gestures.wheel(event)
  if motion.scale == 1.0 and motion.dx.abs() <= motion.dy.abs() { return }
  event.prevent_default()
  viewport.follow(motion)
}
