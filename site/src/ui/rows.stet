// One download's row in the waterfall: its name on the left, and its bars on the right.
import icons { Icon }
import /site/src/download { Download, FileId }
import /site/src/recording { Kind }
import /site/src/study
import /site/src/units
import /site/src/viewport
import /site/src/waits { Wait, waits_of }
import ./fixing { FixMarks }

const pixels_per_letter = 5.8

pub view FileName(id: FileId) {
  file = study.recording.files.get(id) else return

  <li
    class="file"
    class.selected={study.selected == id}
    class.removed={study.estimate.download_of(id) is none}
  >
    <button
      class="plain strike"
      aria-label="Strike out {file.name}"
      aria-pressed={study.struck.has(id)}
      data-tip={if study.struck.has(id) { "Put back" } else { "Strike out" }}
      data-tip-side="right"
      on.click={study.toggle_strike(id)}
    >
      <Icon name={icons.strikethrough}/>
    </button>
    <button
      class="plain choose"
      aria-label="Explain {file.name}"
      aria-pressed={study.selected == id}
      on.click={study.toggle_selection(id)}
    >
      <KindIcon kind={file.kind}/>
      <span class="name">{file.name}</span>
      if file.blocks_paint {
        <span
          class="blocker"
          role="img"
          aria-label="Blocks the first paint"
          data-tip="Blocks the first paint"
        ></span>
      }
      <FixMarks download={study.recorded.downloads[id]}/>
      <span class="size">{units.size(file.bytes)}</span>
    </button>
  </li>
}

pub view KindIcon(kind: Kind) {
  match kind {
    :document => <Icon name={icons.file_text}/>
    :style => <Icon name={icons.paintbrush}/>
    :script => <Icon name={icons.code}/>
    :font => <Icon name={icons.case_sensitive}/>
    :image => <Icon name={icons.image}/>
    :media => <Icon name={icons.film}/>
    :data => <Icon name={icons.database}/>
  }
}

pub view Track(download: Download) {
  estimated = study.estimate.download_of(download.file)

  <div
    class="track"
    class.selected={study.selected == download.file}
    class.removed={estimated is none}
    data-file={download.file}
  >
    if study.is_estimating and estimated is some(it) {
      <Bar
        from={it.start}
        to={it.end}
        class="estimated"
        data-tip="Estimated to end at {units.ms(it.end)}: {units.time_change(download.end, it.end)}"
      />
    }
    for wait in waits_of(download, study.earliest_discovery) { <WaitBar wait={wait}/> }
    <Bar
      from={download.sent}
      to={download.first_byte}
      class="server"
      data-tip="Waiting for the server: {units.ms(download.server_time())}"
    />
    <Bar
      from={download.first_byte}
      to={download.end}
      class="transfer"
      data-tip="Downloading: {units.ms(download.transfer())}"
    />
  </div>
}

view WaitBar(wait: Wait) {
  pixels = (viewport.shown.place(wait.from, wait.to)?.width else 0.0) * viewport.plot_width / 100.0

  <Bar
    from={wait.from}
    to={wait.to}
    class="wait {wait.cause.name}"
    data-tip="{wait.cause.label}: {units.ms(wait.length())}"
  >
    if fitting_label(wait, pixels) is some(label) { <span>{label}</span> }
  </Bar>
}

// The most that can be said about a wait in the room that its bar has.
fn fitting_label(wait: Wait, pixels: F64) -> Text? {
  time = units.ms(wait.length())
  labels: List<Text> = [
    "{wait.cause.label} {time}",
    "{wait.cause.short_label} {time}",
    wait.cause.short_label,
  ]
  labels.first_where(label => F64(label.size + 1) * pixels_per_letter <= pixels)
}

pub view Bar(from: Int, to: Int, children: view(), ...div) {
  place = viewport.shown.place(from, to) else return
  <div
    class="bar"
    class.runs-on={not viewport.shown.has(to)}
    style.left="{place.left}%"
    style.width="{place.width}%"
    ...
  >
    children()
  </div>
}
