// The controls that apply a fix, and the marks that show one.
import icons { Icon }
import /site/src/download { Download, FileId }
import /site/src/fixes { Fix }
import /site/src/lazy
import /site/src/study
import /site/src/units
import /site/src/wording { explain_obstacle, explain_refusal, fix_name, fix_outcome }

pub view FixIcon(fix: Fix) {
  match fix {
    :preload(_) => <Icon name={icons.zap}/>
    :preconnect(_) => <Icon name={icons.plug}/>
    :shrink(_, _) => <Icon name={icons.shrink}/>
    :lazy(_) => <Icon name={icons.hourglass}/>
  }
}

// The fixes that apply to a download's row.
pub view FixMarks(download: Download) {
  for i, fix in study.fixes.filter(it => it.applies_to(download)) key i {
    label = fix_outcome(study.recording, fix)
    <span class="fix-mark" role="img" aria-label={label} data-tip={label}>
      <FixIcon fix={fix}/>
    </span>
  }
}

pub view FixControls(download: Download) {
  toggles = [Fix.preload(download.file), Fix.preconnect(download.host), Fix.lazy(download.file)]
  shrunk = study.fixes.filter(fix => fix is :shrink(_, _) and fix.applies_to(download))
  offered = toggles.filter(fix => fix.suits(study.recording)) + shrunk
  bytes = study.recording.files.get(download.file)?.bytes else return

  <section class="fixes">
    <h3>"Keep it, and try a fix"</h3>
    <div class="row" hidden={offered.is_empty()}>
      for i, fix in offered key i {
        <button class="small" aria-pressed={study.fixes.has(fix)} on.click={study.toggle_fix(fix)}>
          <FixIcon fix={fix}/>
          match fix {
            :preload(_) => "Preload"
            :preconnect(_) => "{fix_name(study.recording, fix)}"
            :shrink(_, size) => "Shrink to {units.size(size)}"
            :lazy(_) => "Load lazily"
          }
          if study.fixes.has(fix) { <Icon name={icons.check}/> }
        </button>
      }
    </div>
    if bytes > 0 {
      <ShrinkForm key={download.file} id={download.file} recorded_bytes={bytes}/>
    }
    if lazy.obstacle(study.recording, download.file) is some(obstacle) {
      <p class="muted not-lazy">{explain_obstacle(study.recording, obstacle)}</p>
    }
  </section>
}

view ShrinkForm(id: FileId, recorded_bytes: Size) {
  var typed = ""
  var problem: Text? = none

  fn submit() {
    @problem = none
    study.shrink(id, @typed) catch refusal { @problem = explain_refusal(refusal, recorded_bytes) }
  }

  <form class="shrink" on.submit={submit()}>
    <input
      aria-label="New size"
      aria-invalid={@problem is not none}
      autocomplete="off"
      placeholder="New size, under {units.size(recorded_bytes)}"
      value={edit @typed}
      on.input={@problem = none}
    />
    <button><Icon name={icons.shrink}/>"Shrink"</button>
    if @problem is some(message) { <p class="danger" role="alert">{message}</p> }
  </form>
}
