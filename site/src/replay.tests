import ./bandwidth { time_freed }
import ./examples { Sketch, sketched }
import ./fixes { Fix }
import ./load { Load }
import ./paint { blockers }
import ./timeline { estimate, recorded }

// A file and its fixes. `fate` now and then strikes out the file before it, which may be the page.
data Choice { sketch: Sketch, is_preloaded: Bool, is_preconnected: Bool, kilobytes: u8?, fate: u8 }
type Choices = List<Choice> where it.size <= 8

fn fixes_of(choices: [Choice], recording: Recording) -> List<Fix> {
  var all = List<Fix>()
  for i, it in choices {
    if it.is_preloaded { all.push(:preload(i + 1)) }
    if it.is_preconnected { all.push(:preconnect(recording.downloads[i + 1].host)) }
    if it.kilobytes is some(size) { all.push(:shrink(i + 1, 1000 * Int(size))) }
  }

  all.filter(fix => fix.suits(recording))
}

// When each file is needed, going by those that have started. It's worked out afresh each time.
fn plain_needs(recording: Recording, started: [Download]) -> List<Int?> {
  var needs = List<Int?>.filled(recording.files.size, none)
  for _ in recording.files {
    for id, file in recording.files {
      found = recording.downloads[id].found
      if file.askers.is_empty() {
        needs[id] = found
        continue
      }

      needs[id] = started
        .filter(it => file.askers.has(it.file))
        .filter_map(asker => {
          (need, was) = (try needs[asker.file], recording.downloads[asker.file])
          (first_byte, end) = (max(need, asker.first_byte), max(need, asker.end))
          if found >= was.end { return end + found - was.end }
          if asker.file == file.askers[0] {
            min(end, first_byte + found - was.first_byte)
          } else {
            end
          }
        })
        .min()
    }
  }

  needs
}

// When the paint will be, once the page and all of `blocking` have started and are needed.
fn plain_paint(
  load: Load,
  blocking: [FileId],
  started: [Download],
  needs: [Int?],
  now: Int,
) -> Int? {
  (recording, page) = (load.recording, load.recording.page)
  var last = 0
  for id in blocking + [page] {
    (it, need) = (try started.first_where(it => it.file == id), try needs[id])
    if need > now { return none }
    last = max(last, max(need, if blocking.has(id) { it.end } else { it.first_byte }))
  }

  ends = recording.downloads.filter(it => recording.files[it.file].blocks_paint).map(it => it.end)
  then = max(recording.downloads[page].first_byte, ends.max() else 0)
  last + (load.recorded_paint else then) - then
}

// Looks at every file in every millisecond. Setups and savings have models of their own.
fn plain_downloads(load: Load, kept: [FileId], fixes: [Fix]) -> List<Download> {
  recording = load.recording
  savings = time_freed(recording, kept, fixes, recorded(load).first_paint else 0)
  blocking = blockers(recording, recorded(load).arrivals.filter(it => kept.has(it.file)))
  var painted: Int? = if kept.has(recording.page) { none } else { 0 }
  var started = List<Download>(), needs = plain_needs(recording, []), hint: Ms? = none, now = 0
  while started.size < kept.size {
    if painted is none {
      painted = plain_paint(load, blocking, started, needs, now).map(it => max(it, now))
    }

    next = recording.downloads.filter_map(was => {
      if not kept.has(was.file) or started.any(it => it.file == was.file) { return none }
      hinted: Int? = if fixes.has(:preload(was.file)) { hint.map(it => Int(it)) } else { none }
      var found = try [needs[was.file], hinted].filter_map(it => it).min()
      if fixes.has(:lazy(was.file)) { found = max(found, try painted) }
      has_room = in_use(started, was.host, now) < recording.hosts[was.host].limit
      if has_room and found + was.held() <= now { (was, found) } else { none }
    })

    (was, found) = next.first() else {
      now += 1
      continue
    }

    opened = if fixes.has(:preconnect(was.host)) { hint } else { none }
    setup = estimated_setup(recording, was, started, now, opened)
    download = was.moved(found, now, setup, savings[was.file])
    started.push(download)
    needs = plain_needs(recording, started)
    if was.file == recording.page {
      hint = if recording.files[was.file].has_first_byte {
        download.first_byte
      } else {
        download.end
      }
    }
  }

  started
}

test "any mix of fixes and strikes agrees with a browser that's stepped by the millisecond" (
  choices: Choices,
) {
  load = sketched(choices.map(it => it.sketch))
  recording = load.recording
  struck =
    recording.downloads.map(it => it.file).filter(id => (choices.get(id)?.fate else 0) % 8 == 3)
  all = fixes_of(choices, recording)
  kept = estimate(load, struck).downloads.map(it => it.file)
  fixed = estimate(load, struck, fixes: all)
  expect fixed.downloads == plain_downloads(load, kept, all)
  expect fixed == estimate(load, struck.reversed(), fixes: all.reversed())

  needs = plain_needs(recording, fixed.downloads)
  expect fixed.arrivals.map(it => it.file).sorted() == kept.sorted()
  for it in fixed.arrivals { expect needs[it.file] == it.needed }
}

// Few files block the paint, and most of those that can be lazy are.
data Putting { choice: Choice, role: u8 }
type Puttings = List<Putting> where it.size <= 8

test "a mix with lazy files agrees with the stepped browser, and none starts before the paint" (
  drawn: Puttings,
  paint: u8?,
) {
  choices = drawn.map(it => it.choice)
  load = sketched(
    choices.map(it => it.sketch),
    blocking: drawn.map(it => it.role % 4 == 1),
    paint: paint.map(ms => Ms(ms % 48)),
  )
  recording = load.recording
  ids = recording.downloads.map(it => it.file)
  struck = ids.filter(id => (choices.get(id)?.fate else 0) % 8 == 3)
  lazy = ids[1..].filter(id => drawn[id - 1].role % 4 != 3 and Fix.lazy(id).suits(recording))
  all = fixes_of(choices, recording).filter(fix => not (fix is :preload(id) and lazy.has(id)))
    + lazy.map(id => Fix.lazy(id))
  kept = estimate(load, struck).downloads.map(it => it.file)
  fixed = estimate(load, struck, fixes: all)
  expect fixed.downloads.map(it => it.file).sorted() == kept.sorted()
  expect fixed.downloads == plain_downloads(load, kept, all)
  expect fixed == estimate(load, struck.reversed(), fixes: all.reversed())
  for it in fixed.downloads {
    expect not lazy.has(it.file) or it.start >= (fixed.first_paint else 0)
  }
}
