// The stretch of time that's being measured.
import icons { Icon }
import /site/src/bandwidth
import /site/src/download { Ms }
import /site/src/frame { whole }
import /site/src/study
import /site/src/units
import /site/src/viewport

pub data Span { from: Ms, to: Ms } where from < to

const snap_pixels = 6.0

pub var span: Span? = none

task start_unmeasured {
  restart on study.current

  clear()
}

pub fn measure(a: Ms, b: Ms) {
  @span = if a == b { none } else { Span { from: min(a, b), to: max(a, b) } }
}

pub fn clear() { @span = none }

// The moment under the pointer. It snaps to a paint, or to an edge of the row that the pointer is
// on.
pub fn moment_at(x: F64, row: Size?) -> Ms {
  ms_per_pixel = viewport.shown.length / viewport.plot_width
  exact = whole(viewport.shown.from + x.clamp(0.0, viewport.plot_width) * ms_per_pixel)
  var marks: List<Ms> = [0, study.first_paint, study.estimate.first_paint else 0]
  if row is some(id) and study.recorded.downloads.get(id) is some(it) {
    marks.extend([it.found, it.start, it.sent, it.first_byte, it.end])
  }

  near = marks.filter(mark => F64((mark - exact).abs()) <= snap_pixels * ms_per_pixel)
  near.min_by(mark => (mark - exact).abs()) else exact
}

pub view Readout() {
  <div class="readout">
    if @span is some(it) {
      bytes =
        bandwidth.bytes_between(study.recording.files, study.recorded.downloads, it.from, it.to)
      <p>
        <strong>{units.ms(it.to - it.from)}</strong>
        " from {units.ms(it.from)} to {describe_end(it.to)}, in which {units.size(whole(bytes))} arrived"
      </p>
      <button
        class="small ghost icon"
        aria-label="Zoom to the measurement"
        data-tip="Zoom to this"
        on.click={viewport.show(it.from, it.to)}
      >
        <Icon name={icons.scan_search}/>
      </button>
      <button
        class="small ghost icon"
        aria-label="Clear the measurement"
        data-tip="Clear"
        on.click={clear()}
      >
        <Icon name={icons.x}/>
      </button>
    } else {
      <Icon name={icons.ruler}/>
      <p>"Drag across the chart to measure."</p>
    }
  </div>
}

fn describe_end(moment: Ms) -> Text {
  if moment == study.first_paint { return "the first paint" }
  if moment == study.estimate.first_paint { "the estimated paint" } else { units.ms(moment) }
}
