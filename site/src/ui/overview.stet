// What stands out in a load. It's shown while no file is selected.
import /site/src/explain { chain_to }
import /site/src/paint
import /site/src/study
import /site/src/waits { Cause }
import ./details { FileLink, FileList, Phase }

pub view Overview() {
  <header>
    <h2>"What held this page up"</h2>
    <p>"Choose any row to have its waits explained."</p>
  </header>
  <Notes/>
  if paint.last_blocker(study.recording, study.recorded.downloads) is some(blocker) {
    <FileList
      title="The first paint waited for this chain"
      class="chain"
      ids={chain_to(study.recording, blocker.file)}
    />
  }
  <section>
    <h3>"The longest wait of each kind"</h3>
    for cause in Cause.all { <LongestWait cause={cause}/> }
  </section>
}

view Notes() {
  notes = study.current.notes

  if notes.is_empty() { return }
  <details class="notes" open={notes.size <= 3}>
    <summary>"{notes.size.with_noun("thing", "things")} to check in the table"</summary>
    <ul>
      for i, note in notes key i { <li>{note}</li> }
    </ul>
  </details>
}

view LongestWait(cause: Cause) {
  longest = waits.longest(cause, study.recorded.downloads, study.earliest_discovery)

  <div class="explained">
    if longest is some((download, wait)) {
      <Phase class="{cause.name}" time={wait.length()}>{cause.label}</Phase>
      <p><FileLink id={download.file}/></p>
    } else {
      <Phase class="{cause.name}" time={0}>{cause.label}</Phase>
      <p class="muted">"The table shows none."</p>
    }
  </div>
}
