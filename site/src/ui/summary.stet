// The load's headline figures, and how the estimate changes them.
import icons { Icon }
import /site/src/study
import /site/src/units

pub view Summary() {
  (recorded, estimate) = (study.recorded, study.estimate)
  removed = recorded.downloads.size - estimate.downloads.size

  <section class="summary" aria-label="Summary">
    <dl aria-live="polite">
      <TimeFigure
        label={
          if study.current.recorded_paint is none { "First paint (guessed)" } else { "First paint" }
        }
        recorded={study.first_paint}
        estimated={estimate.first_paint}
      />
      <TimeFigure
        label="Fully loaded"
        recorded={recorded.finish}
        estimated={if estimate.downloads.is_empty() { none } else { estimate.finish }}
      />
      <Figure
        label="Size"
        recorded={units.size(recorded.bytes)}
        estimated={units.size(estimate.bytes)}
        change="{units.size(recorded.bytes - estimate.bytes)} less"
        gain={recorded.bytes - estimate.bytes}
      />
      <Figure
        label="Downloads"
        recorded="{recorded.downloads.size}"
        estimated="{estimate.downloads.size}"
        change="{removed} fewer"
        gain={removed}
      />
    </dl>
    if study.is_estimating {
      <StruckFiles/>
    } else {
      <div class="struck-files muted">
        "Press "<Icon name={icons.strikethrough}/>" beside a file to strike it out."
      </div>
    }
  </section>
}

view TimeFigure(label: Str, recorded: Int, estimated: Int?) {
  if estimated is some(time) {
    <Figure
      label={label}
      recorded={units.ms(recorded)}
      estimated={units.ms(time)}
      change={units.time_change(recorded, time)}
      gain={recorded - time}
    />
  } else {
    <Figure
      label={label}
      recorded={units.ms(recorded)}
      estimated="never"
      change="no page"
      gain={-1}
    />
  }
}

// `gain` is above 0 if the estimate is better than the recording, and below 0 if it's worse.
view Figure(label: Str, recorded: Str, estimated: Str, change: Str, gain: Int) {
  <div class="figure" class.better={gain > 0} class.worse={gain < 0}>
    <dt>
      {label} if study.is_estimating { " " <span class="change">{change}</span> }
    </dt>
    <dd>
      if study.is_estimating {
        <span class="was">"{recorded} → "</span>
        <span class="change">{estimated}</span>
      } else {
        {recorded}
      }
    </dd>
  </div>
}

view StruckFiles() {
  <div class="struck-files">
    <span class="muted">"Estimated without"</span>
    for id in study.struck {
      name = study.recording.files[id].name
      <button class="small" aria-label="Put back {name}" on.click={study.toggle_strike(id)}>
        <s>{name}</s><Icon name={icons.x}/>
      </button>
    }
    if study.struck.size > 1 {
      <button class="small ghost" on.click={study.put_all_back()}>"Put all back"</button>
    }
  </div>
}
