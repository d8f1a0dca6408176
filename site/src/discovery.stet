// When a file is needed, once the files that ask for it have moved.
import ./download { Arrival, Download, FileId, Ms, arrivals_of }
import ./fixes { hint_time }
import ./recording { Recording }

// A file is `used` once it has started and is needed, and has asked for its own files.
pub type Status = struck_out | unasked | needed(Ms) | used(Ms)

// What the page has asked for so far. `arrivals` has the files that are used.
pub type Needs {
  pub readonly recording: read Recording,
  pub readonly struck: [FileId],
  pub readonly statuses: List<Status>,
  pub readonly arrivals: List<Arrival> = [],
}
  claim @statuses.size == @recording.files.size
  claim every it in @arrivals {
    it.file < @statuses.size and @statuses[it.file] == :used(it.needed)
  }
  claim has_only_what_is_asked_for(@arrivals, @recording, @struck)
  claim needs_each_at_first_asking(@arrivals, @recording)
  claim every file, status in @statuses { (status is :struck_out) == @struck.has(file) }
  claim every file, status in @statuses {
    @arrivals.count(it => it.file == file) == Int(status is :used(_))
  }
  claim every file, status in @statuses {
    if status is :unasked { not is_wanted(@recording, file, @arrivals) }
  }
  claim every file, status in @statuses {
    if status is :needed(moment) { is_needed_at(@recording, file, moment, @arrivals) }
  }
  claim every file, status in @statuses {
    if status is :needed(moment) { is_unasked_before(@recording, file, moment, @arrivals) }
  }

pub fn Needs.new(recording: Recording, struck: [FileId]) -> Needs {
  claim identical(result.recording, recording) and result.struck == struck
  claim result.arrivals.is_empty() and (every status in result.statuses { status is not :used(_) })
  claim if struck.is_empty() { result.is_on_track() }

  statuses = List.filled_by(recording.files.size, file => first_status(recording, struck, file))
  Needs { recording, struck, statuses }
}

fn first_status(recording: Recording, struck: [FileId], file: FileId) -> Status {
  if struck.has(file) { return :struck_out }
  if recording.files[file].askers.is_empty() {
    :needed(recording.downloads[file].found)
  } else {
    :unasked
  }
}

// The page has used just what it did in the recording, and needs nothing sooner or later.
pub spec fn Needs.is_on_track(self) -> Bool {
  (done, recorded) = (@arrivals.size, @recording.downloads)
  @struck.is_empty()
    and done <= recorded.size
    and (every id, it in @arrivals { it == recorded[id].arrival(recorded[id].found) })
    and (every file, status in @statuses { (status is :used(_)) == (file < done) })
    and (every file in done..recorded.size {
      is_due = (@recording.files[file].askers.first() else -1) < done
      match @statuses[file] {
        :needed(moment) => if is_due {
          moment == recorded[file].found
        } else {
          moment >= recorded[file].found
        }
        else => not is_due
      }
    })
}

// The download's file is needed, and asks for each of its own files.
pub fn Needs.use(edit self, download: Download) {
  proved require download.file < @statuses.size
    and @statuses[download.file] is :needed(due)
    and (every it in @arrivals { it.needed <= max(due, download.first_byte) })
  claim identical(@recording, old @recording) and @struck == old @struck
  claim (old @statuses)[download.file] is :needed(due)
    and @statuses[download.file] == :used(due)
    and @arrivals == old @arrivals + [download.arrival(due)]

  // Any other change is to a file that it asks for, which is needed sooner, but not before its ask.
  claim every id, was in old @statuses {
    id == download.file
      or @statuses[id] == was
      or (@recording.asks_for[download.file].has(id)
        and @statuses[id] is :needed(sooner)
        and (old @statuses)[download.file] is :needed(due)
        and sooner >= max(due, download.first_byte)
        and (was is :unasked or (was is :needed(later) and sooner < later)))
  }

  claim if (old self).is_on_track() and @recording.downloads.get((old @arrivals).size) == download {
    @is_on_track()
  }

  :needed(moment) = @statuses[download.file] else never
  arrival = download.arrival(moment)
  @statuses[download.file] = :used(moment)
  ask(@recording, arrival, edit @statuses)
  @arrivals.push(arrival)
}

fn ask(recording: Recording, asker: Arrival, edit statuses: List<Status>) {
  require statuses.size == recording.files.size

  asked = recording.asks_for[asker.file]
  for at, file in asked {
    invariant statuses.size == recording.files.size
    invariant every id, was in old statuses {
      statuses[id]
        == if asked[..at].has(id) { after_asking(recording, id, was, asker) } else { was }
    }

    statuses[file] = after_asking(recording, file, statuses[file], asker)
  }
}

fn after_asking(recording: Recording, file: FileId, status: Status, asker: Arrival) -> Status {
  match status {
    :unasked => :needed(asked_at(recording, file, asker))
    :needed(moment) => :needed(min(moment, asked_at(recording, file, asker)))
    :struck_out | :used(_) => status
  }
}

// When `asker`, at its estimated times, asks for a file. It keeps the delay that was recorded.
fn asked_at(recording: Recording, file: FileId, asker: Arrival) -> Ms {
  require file < recording.files.size and asker.file < recording.files.size

  found = recording.downloads[file].found
  recorded = recording.downloads[asker.file]
  is_finder = recording.files[file].askers.first() == asker.file
  if is_finder and found < recorded.end {
    // It was read as it came in, as HTML is.
    return min(asker.first_byte + (found - recorded.first_byte), asker.end)
  }

  asker.end + max(0, found - recorded.end)
}

// A file that was found partway through its finder is asked for as far into it again, or at its end
// if that's sooner. Otherwise it's asked for once the asker has arrived, after any recorded delay.
spec fn asks_at(recording: Recording, file: FileId, asker: Arrival, moment: Ms) -> Bool {
  if file >= recording.files.size or asker.file >= recording.files.size { return false }
  (found, recorded) = (recording.downloads[file].found, recording.downloads[asker.file])
  if found >= recorded.end { return moment - asker.end == found - recorded.end }
  if recording.files[file].askers.first() != asker.file { return moment == asker.end }
  moment - asker.first_byte == min(found - recorded.first_byte, asker.end - asker.first_byte)
}

// One of `arrivals` asks for the file at that moment. A file that nothing asks for, such as the
// page itself, is needed when it was found in the recording.
pub spec fn is_needed_at(
  recording: Recording,
  file: FileId,
  moment: Ms,
  arrivals: [Arrival],
) -> Bool {
  if file >= recording.files.size { return false }
  askers = recording.files[file].askers
  if askers.is_empty() { return moment == recording.downloads[file].found }
  any asker in arrivals {
    askers.has(asker.file) and asks_at(recording, file, asker, moment)
  }
}

// None of `arrivals` asks for the file before that moment.
pub spec fn is_unasked_before(
  recording: Recording,
  file: FileId,
  moment: Ms,
  arrivals: [Arrival],
) -> Bool {
  every sooner: Ms {
    if sooner < moment { not is_needed_at(recording, file, sooner, arrivals) }
  }
}

// A file with several askers is needed by the one that asks soonest, wherever that is in the list.
pub spec fn needs_each_at_first_asking(arrivals: [Arrival], recording: Recording) -> Bool {
  every it in arrivals { is_unasked_before(recording, it.file, it.needed, arrivals) }
}

// The file loads by itself, or one of `arrivals` asks for it.
pub spec fn is_wanted(recording: Recording, file: FileId, arrivals: [Arrival]) -> Bool {
  require file < recording.files.size

  askers = recording.files[file].askers
  askers.is_empty() or (any asker in arrivals { askers.has(asker.file) })
}

// Every file that arrives isn't struck out, and is needed when one that's earlier in the list asks
// for it. So files can't keep each other in by a cycle.
pub spec fn has_only_what_is_asked_for(
  arrivals: [Arrival],
  recording: Recording,
  struck: [FileId],
) -> Bool {
  every i, it in arrivals {
    not struck.has(it.file) and is_needed_at(recording, it.file, it.needed, arrivals[..i])
  }
}

// Every file that's still asked for, and isn't struck out, arrives exactly once.
pub spec fn has_all_that_is_asked_for(
  arrivals: [Arrival],
  recording: Recording,
  struck: [FileId],
) -> Bool {
  every file in 0..recording.files.size {
    if not struck.has(file) and is_wanted(recording, file, arrivals) {
      arrivals.count(it => it.file == file) == 1
    }
  }
}

// The same, though some of `excepted` may be missing.
pub spec fn has_all_but(
  arrivals: [Arrival],
  recording: Recording,
  struck: [FileId],
  excepted: [FileId],
) -> Bool {
  opaque
  every file in 0..recording.files.size {
    if not struck.has(file) and not excepted.has(file) and is_wanted(recording, file, arrivals) {
      any it in arrivals { it.file == file }
    }
  }
}

// Having only and having all that's asked for settle which files stay, whatever their times.
pub proof fn same_files_stay(
  one: [Arrival],
  other: [Arrival],
  recording: Recording,
  struck: [FileId],
) {
  require has_only_what_is_asked_for(one, recording, struck)
  require has_all_that_is_asked_for(other, recording, struck)
  claim every it in one {
    any same in other { same.file == it.file }
  }

  if one.size > 0 {
    same_files_stay(one[..one.size - 1], other, recording, struck)
  }
}

pub proof fn arrive_once(arrivals: [Arrival], recording: Recording, struck: [FileId]) {
  require has_only_what_is_asked_for(arrivals, recording, struck)
  require has_all_that_is_asked_for(arrivals, recording, struck)
  claim every file: FileId {
    arrivals.count(it => it.file == file) == Int(any it in arrivals { it.file == file })
  }
}

pub proof fn askers_come_first(arrivals: [Arrival], recording: Recording, struck: [FileId]) {
  require has_only_what_is_asked_for(arrivals, recording, struck)
  claim every it in arrivals {
    askers = recording.files[it.file].askers
    askers.is_empty()
      or (any asker in arrivals { askers.has(asker.file) and asker.first_byte <= it.needed })
  }
}

// Each download is found when it's needed, or at the hint time if it's preloaded and that's sooner.
// A lazy one is found no earlier than `lazy_from`.
pub spec fn finds_each_in_time(
  downloads: [Download],
  arrivals: [Arrival],
  recording: Recording,
  preloaded: [FileId],
  lazy: [FileId],
  lazy_from: Ms?,
) -> Bool {
  every it in downloads {
    every arrival in arrivals {
      if arrival.file == it.file {
        due = if preloaded.has(it.file) and hint_time(recording, downloads) is some(hint) {
          min(hint, arrival.needed)
        } else {
          arrival.needed
        }

        arrival == it.arrival(arrival.needed)
          and if lazy.has(it.file) {
            lazy_from is some(moment) and it.found == max(due, moment)
          } else {
            it.found == due
          }
      }
    }
  }
}

// Each download is from its own host, and the browser holds it back for just as long as it did.
pub spec fn keeps_hosts_and_holds(downloads: [Download], recording: Recording) -> Bool {
  every it in downloads {
    it.file < recording.files.size
      and it.host == recording.downloads[it.file].host
      and it.held() == recording.downloads[it.file].held()
  }
}

// Each file has as many downloads as arrivals.
pub spec fn are_paired(downloads: [Download], arrivals: [Arrival]) -> Bool {
  every file: FileId {
    downloads.count(it => it.file == file) == arrivals.count(it => it.file == file)
  }
}
