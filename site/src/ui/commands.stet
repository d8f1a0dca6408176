// What the toolbar's buttons and the keyboard can do.
import widgets/shortcuts
import /site/src/study
import /site/src/viewport
import ./measuring

pub table Action   | label: Str                  | keys: Str {
  zoom_in          | "Zoom in"                   | "plus"
  zoom_out         | "Zoom out"                  | "-"
  show_all         | "Whole load"                | "0"
  zoom_to_paint    | "Up to first paint"         | "p"
  earlier          | "Show earlier"              | "["
  later            | "Show later"                | "]"
  measure_to_paint | "Measure up to first paint" | "m"
  clear            | "Clear the measurement"     | "escape"
}

pub const all: List<shortcuts.Command<Action>> =
  Action.all.map(id => shortcuts.Command { id, label: id.label, keys: id.keys })

pub fn run(action: Action) {
  match action {
    :zoom_in => viewport.zoom_by(2.0)
    :zoom_out => viewport.zoom_by(0.5)
    :show_all => viewport.show_all()
    :zoom_to_paint => viewport.show(0, study.first_paint)
    :earlier => viewport.slide_by(-0.25)
    :later => viewport.slide_by(0.25)
    :measure_to_paint => measuring.measure(0, study.first_paint)
    :clear => measuring.clear()
  }
}
