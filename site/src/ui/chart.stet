// The waterfall, between its ruler and its bandwidth strip.
import /site/src/download { FileId }
import /site/src/explain { chain_to }
import /site/src/study
import /site/src/units
import /site/src/viewport
import /site/src/waits { Cause }
import ./measuring
import ./plot_pointers { Band, row_pixels }
import ./rows { Bar, FileName, Track }
import ./strip { Strip, StripCaption }

// These are in pixels.
const label_width = 52.0
const flag_width = 72.0

pub view Chart() {
  task measure_plot { await viewport.follow_width("#tracks") }

  task start_at_top {
    restart on study.current

    Window.scroll("chart", 0, 0)
  }

  <div class="chart" id="chart">
    <div class="band ruler">
      <div class="gutter"><span>"File"</span><span>"Size"</span></div>
      <Plot band={:ruler}>
        for tick in viewport.ticks {
          if viewport.pixels_after(tick) < label_width { continue }
          <span class="tick" style.left="{viewport.shown.percent(tick)}%">{units.ms(tick)}</span>
        }
      </Plot>
    </div>
    <div class="band downloads" class.estimating={study.is_estimating}>
      <ul class="gutter" aria-label="Files">
        for download in study.recorded.downloads row_height 26 { <FileName id={download.file}/> }
      </ul>
      <Plot band={:tracks}>
        for download in study.recorded.downloads row_height 26 { <Track download={download}/> }
        if study.selected is some(id) { <Connectors id={id}/> }
      </Plot>
    </div>
    <div class="band strip">
      <div class="gutter"><StripCaption/></div>
      <Plot band={:strip}><Strip/></Plot>
    </div>
  </div>
}

// A part of the chart that has time along it, and the lines that run through them all.
view Plot(band: Band, children: view()) {
  <div
    class="plot"
    id={band.name}
    on.pointerdown={plot_pointers.press(band, event)}
    on.pointermove={plot_pointers.move(band, event)}
    on.pointerup={plot_pointers.lift(band, event)}
    on.pointercancel={plot_pointers.cancel(event)}
    on.wheel={plot_pointers.turn_wheel(event)}
  >
    for tick in viewport.ticks {
      <div class="line grid" style.left="{viewport.shown.percent(tick)}%"></div>
    }
    <div class="drawing">children()</div>
    if measuring.span is some(it) { <Bar from={it.from} to={it.to} class="measured"/> }
    <PaintLines/>
  </div>
}

// Traces a file's discovery, with a line down from each file in its chain to the next.
view Connectors(id: FileId) {
  for file in chain_to(study.recording, id) {
    finder = study.recording.files[file].askers.first() else continue
    found = study.recorded.downloads[file].found
    if not viewport.shown.has(found) { continue }
    <div
      class="connector"
      style.left="{viewport.shown.percent(found)}%"
      style.top="{finder * row_pixels}px"
      style.height="{(file - finder) * row_pixels}px"
    ></div>
  }
}

view PaintLines() {
  <Line moment={study.first_paint} class="paint">"First paint"</Line>
  if study.estimate.first_paint is some(estimated) and estimated != study.first_paint {
    <Line moment={estimated} class="estimated-paint">"Estimated"</Line>
  }
}

view Line(moment: Int, children: view(), ...div) {
  if not viewport.shown.has(moment) { return }
  <div
    class="line"
    class.flipped={viewport.pixels_after(moment) < flag_width}
    style.left="{viewport.shown.percent(moment)}%"
    ...
  >
    <span class="flag">children()</span>
  </div>
}

pub view Legend() {
  <ul class="legend" aria-label="Legend">
    for cause in Cause.all {
      <li><span class="swatch {cause.name}"></span>{cause.label}</li>
    }
    <li><span class="swatch server"></span>"Server"</li>
    <li><span class="swatch transfer"></span>"Download"</li>
    <li><span class="blocker"></span>"Blocks the paint"</li>
    if study.is_estimating {
      <li>
        <span class="swatch estimated"></span>
        if study.is_best_case { "Estimate (best case)" } else { "Estimate" }
      </li>
    }
  </ul>
}
