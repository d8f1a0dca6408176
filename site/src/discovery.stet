// When a file is discovered, once the files that ask for it have moved.
import ./download { Download, FileId, Ms }
import ./recording { Recording }

pub type Status = struck_out | undiscovered | found(Ms) | started

pub fn first_status(recording: Recording, struck: [FileId], file: FileId) -> Status {
  if struck.has(file) { return :struck_out }
  if recording.files[file].askers.is_empty() {
    :found(recording.downloads[file].found)
  } else {
    :undiscovered
  }
}

// `asker` has started, and asks for each of its files.
pub fn ask(recording: Recording, asker: Download, edit statuses: List<Status>) {
  require statuses.size == recording.files.size

  asked = recording.asks_for[asker.file]
  for at, file in asked {
    invariant statuses.size == recording.files.size
    invariant every id, was in old statuses {
      statuses[id]
        == if asked[..at].has(id) { after_asking(recording, id, was, asker) } else { was }
    }

    statuses[file] = after_asking(recording, file, statuses[file], asker)
  }
}

fn after_asking(recording: Recording, file: FileId, status: Status, asker: Download) -> Status {
  match status {
    :undiscovered => :found(asked_at(recording, file, asker))
    :found(moment) => :found(min(moment, asked_at(recording, file, asker)))
    :struck_out | :started => status
  }
}

// When `asker`, at its estimated times, asks for a file. It keeps the delay that was recorded.
fn asked_at(recording: Recording, file: FileId, asker: Download) -> Ms {
  require file < recording.files.size and asker.file < recording.files.size

  found = recording.downloads[file].found
  recorded = recording.downloads[asker.file]
  is_finder = recording.files[file].askers.first() == asker.file
  if is_finder and found < recorded.end {
    // It was read as it came in, as HTML is.
    return min(asker.first_byte + (found - recorded.first_byte), asker.end)
  }

  asker.end + max(0, found - recorded.end)
}

// A file that was found partway through its finder is found as far into it again, or at its end if
// that's sooner. Otherwise it's found once the asker has arrived, after any recorded delay.
spec fn asks_at(recording: Recording, file: FileId, asker: Download, moment: Ms) -> Bool {
  if file >= recording.files.size or asker.file >= recording.files.size { return false }
  (found, recorded) = (recording.downloads[file].found, recording.downloads[asker.file])
  if found >= recorded.end { return moment - asker.end == found - recorded.end }
  if recording.files[file].askers.first() != asker.file { return moment == asker.end }
  moment - asker.first_byte == min(found - recorded.first_byte, asker.end - asker.first_byte)
}

// One of `downloads` asks for the file at that moment. A file that nothing asks for, such as the
// page itself, is found when it was in the recording.
pub spec fn is_found_at(
  recording: Recording,
  file: FileId,
  moment: Ms,
  downloads: [Download],
) -> Bool {
  if file >= recording.files.size { return false }
  askers = recording.files[file].askers
  if askers.is_empty() { return moment == recording.downloads[file].found }
  any asker in downloads {
    askers.has(asker.file) and asks_at(recording, file, asker, moment)
  }
}

// None of `downloads` asks for the file before that moment.
pub spec fn is_unknown_before(
  recording: Recording,
  file: FileId,
  moment: Ms,
  downloads: [Download],
) -> Bool {
  every sooner: Ms {
    if sooner < moment { not is_found_at(recording, file, sooner, downloads) }
  }
}

// A file with several askers is found through the one that asks soonest, wherever that is in the
// list.
pub spec fn finds_each_at_first_asking(downloads: [Download], recording: Recording) -> Bool {
  every it in downloads { is_unknown_before(recording, it.file, it.found, downloads) }
}

// The file loads by itself, or one of `downloads` asks for it.
pub spec fn is_wanted(recording: Recording, file: FileId, downloads: [Download]) -> Bool {
  require file < recording.files.size

  askers = recording.files[file].askers
  askers.is_empty() or (any asker in downloads { askers.has(asker.file) })
}

// Every download is of a file that isn't struck out, from its own host, and starts only after one
// that's earlier in the list has asked for it. So files can't keep each other in by a cycle. The
// browser holds each back for just as long as it did in the recording.
pub spec fn has_only_what_is_asked_for(
  downloads: [Download],
  recording: Recording,
  struck: [FileId],
) -> Bool {
  every i, it in downloads {
    not struck.has(it.file)
      and is_found_at(recording, it.file, it.found, downloads[..i])
      and it.found <= it.start
      and it.held() == recording.downloads[it.file].held()
      and it.host == recording.downloads[it.file].host
  }
}

// Every file that's still asked for, and isn't struck out, is downloaded exactly once.
pub spec fn has_all_that_is_asked_for(
  downloads: [Download],
  recording: Recording,
  struck: [FileId],
) -> Bool {
  every file in 0..recording.files.size {
    if not struck.has(file) and is_wanted(recording, file, downloads) {
      downloads.count(it => it.file == file) == 1
    }
  }
}

// The two rules above settle which files stay, whatever their times.
pub proof fn same_files_stay(
  one: [Download],
  other: [Download],
  recording: Recording,
  struck: [FileId],
) {
  require has_only_what_is_asked_for(one, recording, struck)
  require has_all_that_is_asked_for(other, recording, struck)
  claim every it in one {
    any same in other { same.file == it.file }
  }

  if one.size > 0 {
    same_files_stay(one[..one.size - 1], other, recording, struck)
  }
}

pub proof fn askers_come_first(downloads: [Download], recording: Recording, struck: [FileId]) {
  require has_only_what_is_asked_for(downloads, recording, struck)
  claim every it in downloads {
    askers = recording.files[it.file].askers
    askers.is_empty()
      or (any asker in downloads { askers.has(asker.file) and asker.first_byte <= it.start })
  }
}
