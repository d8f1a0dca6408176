// The bandwidth strip, which shows how fast bytes were arriving at each moment.
import /site/src/bandwidth { Flow, flows }
import /site/src/fixes { resized }
import /site/src/frame { Frame }
import /site/src/study
import /site/src/units
import /site/src/viewport

live recorded = flows(study.recording.files, study.recorded.downloads)
live estimated = flows(resized(study.fixes, study.recording), study.estimate.downloads)

pub view StripCaption() {
  <strong>"Bandwidth"</strong>
  <span id="peak">"Peak {units.rate(peak(@recorded))}"</span>
}

pub view Strip() {
  top = max(peak(@recorded), peak(@estimated))

  <svg viewBox="0 0 100 100" preserveAspectRatio="none" role="img" aria-label="Bandwidth over time">
    if study.is_estimating {
      <polygon class="estimated" points={outline(@estimated, viewport.shown, top)}/>
    }
    <polygon class="recorded" points={outline(@recorded, viewport.shown, top)}/>
  </svg>
  if top == 0.0 { <p>"Give the table a size column to see the bandwidth."</p> }
}

fn peak(all: [Flow]) -> F64 {
  var most = 0.0
  for flow in all { most = max(most, flow.rate) }
  most
}

// The corners of the area under the flows, in a box of 100 by 100 whose upper edge is `top`.
fn outline(all: [Flow], frame: Frame, top: F64) -> Text {
  visible = all.filter(flow => top > 0.0 and frame.place(flow.from, flow.to) is not none)
  (first, last) = (visible.first() else return "", visible.last() else return "")
  steps = visible.map(flow => {
    y = (100.0 - 100.0 * flow.rate / top).abs().to_fixed(1)
    "{frame.percent(flow.from)},{y} {frame.percent(flow.to)},{y}"
  })

  "{frame.percent(first.from)},100 {steps.join(" ")} {frame.percent(last.to)},100"
}
