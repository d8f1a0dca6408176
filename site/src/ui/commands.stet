// What the toolbar's buttons and the keyboard can do.
import widgets/shortcuts
import /site/src/study
import /site/src/viewport
import ./details
import ./measuring

pub table Action   | label: Str                      | keys: Str {
  zoom_in          | "Zoom in"                       | "plus"
  zoom_out         | "Zoom out"                      | "-"
  show_all         | "Whole load"                    | "0"
  zoom_to_paint    | "Up to first paint"             | "p"
  earlier          | "Show earlier"                  | "["
  later            | "Show later"                    | "]"
  measure_to_paint | "Measure up to first paint"     | "m"
  next_file        | "Explain the next file"         | "j"
  previous_file    | "Explain the previous file"     | "k"
  strike           | "Strike it out, or put it back" | "x"
  clear            | "Clear, or close"               | "escape"
}

pub const all: List<shortcuts.Command<Action>> =
  Action.all.map(id => shortcuts.Command { id, label: id.label, keys: id.keys })

pub fn run(action: Action) {
  match action {
    :zoom_in => viewport.zoom_by(2.0)
    :zoom_out => viewport.zoom_by(0.5)
    :show_all => viewport.show_all()
    :zoom_to_paint => viewport.show(0, study.first_paint)
    :earlier => viewport.slide_by(-0.25)
    :later => viewport.slide_by(0.25)
    :measure_to_paint => measuring.measure(0, study.first_paint)
    :next_file => step(1)
    :previous_file => step(-1)
    :strike => if study.selected is some(id) { study.toggle_strike(id) }
    :clear => if measuring.span is none { study.select(none) } else { measuring.clear() }
  }
}

fn step(rows: Int) {
  next = study.selected.map(id => id + rows) else 0
  details.reveal_file(next.clamp(0, study.recording.files.size - 1))
}
