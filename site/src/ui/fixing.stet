// The controls that apply a fix, and the marks that show one.
import icons { Icon }
import /site/src/download { Download }
import /site/src/explain { fix_name }
import /site/src/fixes { Fix }
import /site/src/study

pub view FixIcon(fix: Fix) {
  match fix {
    :preload(_) => <Icon name={icons.zap}/>
    :preconnect(_) => <Icon name={icons.plug}/>
    :shrink(_, _) => <Icon name={icons.shrink}/>
  }
}

// The fixes that apply to a download's row.
pub view FixMarks(download: Download) {
  for i, fix in study.fixes.filter(it => it.applies_to(download)) key i {
    label = explain.fix_outcome(study.recording, fix)
    <span class="fix-mark" role="img" aria-label={label} data-tip={label}>
      <FixIcon fix={fix}/>
    </span>
  }
}

pub view FixControls(download: Download) {
  offered = [Fix.preload(download.file), Fix.preconnect(download.host)].filter(
    fix => fix.suits(study.recording)
  )

  if offered.is_empty() { return }
  <section class="fixes">
    <h3>"Keep it, and try a fix"</h3>
    <div class="row">
      for i, fix in offered key i {
        <button class="small" aria-pressed={study.fixes.has(fix)} on.click={study.toggle_fix(fix)}>
          <FixIcon fix={fix}/>
          if fix is :preload(_) { "Preload" } else { {fix_name(study.recording, fix)} }
        </button>
      }
    </div>
  </section>
}
