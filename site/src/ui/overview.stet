// What stands out in a load. It's shown while no file is selected.
import icons { Icon }
import /site/src/explain { chain_to }
import /site/src/paint
import /site/src/study
import /site/src/suggestions { Suggestion }
import /site/src/units
import /site/src/waits { Cause }
import /site/src/wording { fix_name }
import ./details { FileLink, FileList, Phase }
import ./fixing { FixIcon }

pub view Overview() {
  <header>
    <h2>"What held this page up"</h2>
    <p>"Choose any row to have its waits explained."</p>
  </header>
  <Notes/>
  if paint.last_blocker(study.recording, study.recorded.arrivals) is some(blocker) {
    <FileList
      title="The first paint waited for this chain"
      class="chain"
      ids={chain_to(study.recording, blocker.file)}
    />
  }
  <section>
    <h3>"The longest wait of each kind"</h3>
    for cause in Cause.all { <LongestWait cause={cause}/> }
  </section>
  <section>
    <h3>"Worth fixing, each by itself"</h3>
    <Suggestions
      found={study.suggested_fixes}
      while_trying="Trying the likeliest fixes…"
      if_empty="No one preload or preconnect seems to bring the paint forward."
    />
  </section>
  <section>
    <h3>"Worth striking out, each by itself"</h3>
    <Suggestions
      found={study.suggested_strikes}
      while_trying="Trying the likeliest files…"
      if_empty="No one file seems to make a difference."
    />
  </section>
}

view Suggestions(found: List<Suggestion>?, while_trying: Str, if_empty: Str) {
  if found is some(best) {
    for it in best { <Suggested it={it}/> }
    if best.is_empty() { <p class="muted">{if_empty}</p> }
  } else {
    <p class="muted">{while_trying}</p>
  }
}

view Suggested(it: Suggestion) {
  (name, is_on) = match it.change {
    :strike(id) => (study.recording.files[id].name, study.struck.has(id))
    :fix(fix) => (fix_name(study.recording, fix), study.fixes.has(fix))
  }

  is_strike = it.change is :strike(_)

  <button
    class="plain suggestion"
    class.suggested-strike={is_strike}
    class.suggested-fix={not is_strike}
    aria-label={if is_strike { "Try without {name}" } else { name }}
    aria-pressed={is_on}
    on.click={study.toggle(it.change)}
  >
    <strong>
      {name}
      if it.change is :fix(fix) { <FixIcon fix={fix}/> } else { <Icon name={icons.strikethrough}/> }
    </strong>
    <Gain label="Paint" gain={it.paint_gain}/>
    <Gain label="Loaded" gain={it.finish_gain}/>
  </button>
}

view Gain(label: Str, gain: Int) {
  <span class.better={gain > 0} class.worse={gain < 0}>
    " {label}: " <span class="change">{units.time_change(gain, 0)}</span>
  </span>
}

view Notes() {
  notes = study.current.notes

  if notes.is_empty() { return }
  <details class="notes" open={notes.size <= 3}>
    <summary>"{notes.size.with_noun("thing", "things")} to check in the table"</summary>
    <ul>
      for i, note in notes key i { <li>{note}</li> }
    </ul>
  </details>
}

view LongestWait(cause: Cause) {
  longest = waits.longest(cause, study.recorded.downloads, study.earliest_discovery)

  <div class="explained">
    if longest is some((download, wait)) {
      <Phase class="{cause.name}" time={wait.length()}>{cause.label}</Phase>
      <p><FileLink id={download.file}/></p>
    } else {
      <Phase class="{cause.name}" time={0}>{cause.label}</Phase>
      <p class="muted">"The table shows none."</p>
    }
  </div>
}
