// The load that's open, what has been struck out of it, and its fixes.
import ./download { FileId }
import ./entry { Problem }
import ./fixes { Fix, Refusal, read_shrink, toggled }
import ./load { Load, read_load }
import ./samples { Sample }
import ./suggestions { Change, Suggestion }
import ./timeline
import ./waits

const storage_key = "table"

// `sample` is none for the person's own table.
type Opened { sample: Sample?, load: Load }

// This isn't a storage.slot, since another tab's table mustn't replace the one being studied here.
pub var own_table = Storage.get(:local, storage_key) else ""
var opened = own_or_sample(@own_table)
pub var struck = List<FileId>()
pub var fixes = List<Fix>()
pub var selected: FileId? = none

// Each is none while its candidates are still being tried.
pub var suggested_strikes: List<Suggestion>? = none
pub var suggested_fixes: List<Suggestion>? = none

pub live sample = @opened.sample
pub live current = @opened.load
pub live recording = @current.recording
pub live recorded = timeline.recorded(@current)
pub live earliest_discovery = waits.earliest_discovery(@recording)

pub live first_paint = @recorded.first_paint else panic("a recording has its page")

pub live is_estimating = not (@struck.is_empty() and @fixes.is_empty())
pub live estimate = timeline.estimate(@current, @struck, fixes: @fixes)

// A preloaded or lazy file isn't taken to slow other transfers.
pub live is_best_case = @fixes.any(fix => fix is :preload(_) | :lazy(_))

// A lazy file keeps its recorded hold and transfer, though the line may be idle after the paint.
pub live has_lazy_file = @fixes.any(fix => fix is :lazy(_))

pub fn select(id: FileId?) { @selected = id }

pub fn toggle_selection(id: FileId) {
  select(if @selected == id { none } else { id })
}

pub fn toggle_strike(id: FileId) {
  if @struck.has(id) { @struck.retain(other => other != id) } else { @struck.push(id) }
}

pub fn toggle_fix(fix: Fix) { @fixes = toggled(@fixes, fix) }

pub fn toggle(change: Change) {
  match change {
    :strike(id) => toggle_strike(id)
    :fix(fix) => toggle_fix(fix)
  }
}

// A file has only one new size, so this replaces any other.
pub fn shrink(id: FileId, typed: Str) fails Refusal {
  fix = read_shrink(@recording, id, typed)
  @fixes.retain(other => not (other is :shrink(file, _) and file == id))
  @fixes.push(fix)
}

pub fn undo_all() {
  @struck.clear()
  @fixes.clear()
}

pub fn open_sample(choice: Sample) { open(read_sample(choice)) }

pub fn reopen_own_table() fails Problem {
  open(Opened { sample: none, load: read_load(@own_table) })
}

// Returns false if the table is open, but the browser wouldn't keep it for next time.
pub fn open_table(text: Str) -> Bool fails Problem {
  open(Opened { sample: none, load: read_load(text) })
  @own_table = text
  Storage.set(:local, storage_key, text)
}

// Whether another tab has saved a table that this one hasn't seen.
pub fn is_outdated() -> Bool {
  (Storage.get(:local, storage_key) else @own_table) != @own_table
}

pub fn forget_own_table() {
  if not is_outdated() { _ = Storage.set(:local, storage_key, none) }
  @own_table = ""
  open_sample(@sample else :news)
}

fn open(take next: Opened) {
  @opened = next
  @selected = none
  undo_all()
  suggest()
}

task suggest_at_first { suggest() }

action suggest() {
  restart if running

  @suggested_strikes = none
  @suggested_fixes = none
  strikes = suggestions.candidate_strikes(@recording).map(id => Change.strike(id))
  @suggested_strikes = suggestions.best_strikes(await try_each(strikes))
  likely_fixes = suggestions.candidate_fixes(@recording).map(fix => Change.fix(fix))
  @suggested_fixes = suggestions.best_fixes(await try_each(likely_fixes))
}

fn try_each(changes: [Change]) -> List<Suggestion> {
  var tried = List<Suggestion>()
  for change in changes {
    // The page stays responsive between tries.
    await sleep(1ms)
    tried.push(suggestions.try_alone(@current, change))
  }

  tried
}

fn own_or_sample(text: Str) -> Opened {
  load = read_load(text) catch _ { return read_sample(:news) }
  Opened { sample: none, load }
}

fn read_sample(choice: Sample) -> Opened {
  Opened {
    sample: choice,
    load: read_load(choice.text) catch _ { panic("the samples are tested") },
  }
}
