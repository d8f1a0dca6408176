// The load's headline figures, and how the estimate changes them.
import icons { Icon }
import /site/src/fixes { Fix }
import /site/src/study
import /site/src/units
import /site/src/wording { fix_outcome }
import ./fixing { FixIcon }

pub view Summary() {
  (recorded, estimate) = (study.recorded, study.estimate)
  removed = recorded.downloads.size - estimate.downloads.size
  saved = recorded.bytes - estimate.bytes

  <section class="summary" aria-label="Summary" tabindex="-1">
    <dl aria-live="polite">
      <TimeFigure
        label={
          if study.current.recorded_paint is none { "First paint (guessed)" } else { "First paint" }
        }
        recorded={study.first_paint}
        estimated={estimate.first_paint}
      />
      <TimeFigure
        label="Fully loaded"
        recorded={recorded.finish}
        estimated={if estimate.downloads.is_empty() { none } else { estimate.finish }}
      />
      if recorded.bytes > 0 {
        <Figure
          label="Size"
          recorded={units.size(recorded.bytes)}
          estimated={units.size(estimate.bytes)}
          change={
            if saved == 0 and removed == 0 { "no change" } else { "{units.size(saved)} less" }
          }
          gain={saved}
        />
      }
      <Figure
        label="Downloads"
        recorded="{recorded.downloads.size}"
        estimated="{estimate.downloads.size}"
        change={if removed == 0 { "no change" } else { "{removed} fewer" }}
        gain={removed}
      />
    </dl>
    if study.is_estimating {
      <Changes/>
    } else {
      <div class="change-list muted">
        "Press "<Icon name={icons.strikethrough}/>" beside a file to strike it out."
      </div>
    }
    if study.has_lazy_file {
      <p class="caveat muted">"Fully loaded may come sooner than this."</p>
    }
  </section>
}

view TimeFigure(label: Str, recorded: Int, estimated: Int?) {
  if estimated is some(time) {
    <Figure
      label={label}
      recorded={units.ms(recorded)}
      estimated={units.ms(time)}
      change={units.time_change(recorded, time)}
      gain={recorded - time}
    />
  } else {
    <Figure
      label={label}
      recorded={units.ms(recorded)}
      estimated="never"
      change="no page"
      gain={-1}
    />
  }
}

// `gain` is above 0 if the estimate is better than the recording, and below 0 if it's worse.
view Figure(label: Str, recorded: Str, estimated: Str, change: Str, gain: Int) {
  <div class="figure" class.better={gain > 0} class.worse={gain < 0}>
    <dt>
      {label} if study.is_estimating { " " <span class="change">{change}</span> }
    </dt>
    <dd>
      if study.is_estimating {
        <span class="was">"{recorded} → "</span>
        <span class="change">{estimated}</span>
      } else {
        {recorded}
      }
    </dd>
  </div>
}

view Changes() {
  <div class="change-list">
    <span class="muted">
      if study.is_best_case {
        <strong data-tip="A preloaded or lazy file isn't taken to slow other transfers">
          "Best case"
        </strong>
      } else {
        "Estimated"
      }
      if study.struck.is_empty() { " with" } else { " without" }
    </span>
    for id in study.struck {
      name = study.recording.files[id].name
      <button class="small" aria-label="Put back {name}" on.click={study.toggle_strike(id)}>
        <s>{name}</s><Icon name={icons.x}/>
      </button>
    }
    if not study.struck.is_empty() and not study.fixes.is_empty() {
      <span class="muted">"and with"</span>
    }
    for fix in study.fixes key fix { <ListedFix fix={fix}/> }
    if study.struck.size + study.fixes.size > 1 {
      <button class="small ghost" on.click={study.undo_all()}>
        if study.fixes.is_empty() { "Put all back" } else { "Undo all" }
      </button>
    }
  </div>
}

view ListedFix(fix: Fix) {
  outcome = fix_outcome(study.recording, fix)
  is_gone = not study.estimate.downloads.any(it => fix.applies_to(it))

  <button
    class="small fix"
    class.gone={is_gone}
    aria-label="Undo {outcome}"
    on.click={study.toggle_fix(fix)}
  >
    <FixIcon fix={fix}/><span>{outcome}</span> if is_gone { " (gone)" } <Icon name={icons.x}/>
  </button>
}
