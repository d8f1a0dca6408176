// Everything about the selected file: why it waited, and what becomes of it in the estimate.
import icons { Icon }
import /site/src/download { Download, FileId }
import /site/src/explain { chain_to, explain }
import /site/src/study
import /site/src/units { ms }
import /site/src/waits { Wait, waits_of }
import /site/src/wording { explain_fate }
import ./fixing { FixControls }
import ./measuring

pub view Details(id: FileId) {
  file = study.recording.files.get(id) else return
  download = study.recorded.downloads[id]

  <header>
    <h2>{file.name}</h2>
    <button class="small ghost icon" aria-label="Close the details" on.click={study.select(none)}>
      <Icon name={icons.x}/>
    </button>
    <p class="address">{file.url}</p>
  </header>
  <div class="row">
    <button class="small" on.click={study.toggle_strike(id)}>
      <Icon name={icons.strikethrough}/>
      if study.struck.has(id) { "Put back" } else { "Strike out" }
    </button>
    if download.found < study.first_paint {
      <button
        class="small"
        data-tip="From when it was found"
        on.click={measuring.measure(download.found, study.first_paint)}
      >
        <Icon name={icons.ruler}/>"Measure to paint"
      </button>
    }
  </div>
  <FixControls download={download}/>
  if study.is_estimating {
    <p class="fate">
      {explain_fate(study.recording, id, study.struck, study.estimate, fixes: study.fixes)}
    </p>
  }
  <section>
    <h3>"Before its request went out, at {ms(download.sent)}"</h3>
    waits = waits_of(download, study.earliest_discovery)
    for wait in waits { <ExplainedWait id={id} wait={wait}/> }
    if waits.is_empty() { <p>"It didn't have to wait."</p> }
  </section>
  <section>
    <h3>"Until it had arrived, at {ms(download.end)}"</h3>
    if download.server_time() > 0 {
      <Phase class="server" time={download.server_time()}>"Waiting for the server"</Phase>
    }
    <Phase class="transfer" time={download.transfer()}>
      if file.bytes > 0 { "Downloading {units.size(file.bytes)}" } else { "Downloading" }
    </Phase>
  </section>
  <Relatives id={id}/>
}

view ExplainedWait(id: FileId, wait: Wait) {
  explanation = explain(study.recording, id, wait.cause)

  <div class="explained">
    <Phase class="{wait.cause.name}" time={wait.length()}>{wait.cause.label}</Phase>
    <p>"{explanation.reason} " <span class="muted">{explanation.advice}</span></p>
  </div>
}

// A part of a download and its length. The class that it's given colors its swatch.
pub view Phase(time: Int, children: view(), ...span) {
  <div class="phase"><span class="swatch" ...></span>children()" "<b>{ms(time)}</b></div>
}

view Relatives(id: FileId) {
  askers = study.recording.files[id].askers

  if not askers.is_empty() {
    <FileList title="Discovered through" class="chain" ids={chain_to(study.recording, askers[0])}/>
    <FileList title="Also asked for by" ids={askers[1..]}/>
  }
  <FileList title="Asks for" ids={study.recording.asks_for[id]}/>
}

pub view FileList(title: Str, ids: [FileId], ...ul) {
  if ids.is_empty() { return }
  <section>
    <h3>{title}</h3>
    <ul class="file-list" aria-label={title} ...>
      for id in ids { <li><FileLink id={id}/></li> }
    </ul>
  </section>
}

pub view FileLink(id: FileId) {
  <button class="link" on.click={reveal_file(id)}>{study.recording.files[id].name}</button>
}

pub fn reveal_file(id: FileId) {
  study.select(id)
  Window.reveal_row("chart", "{id}")
}
