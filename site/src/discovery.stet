// When a file is discovered, once the files that ask for it have moved.
import ./download { Download, FileId, Ms }
import ./recording { Recording }

// When `asker`, at its estimated times, asks for a file. It keeps the delay that was recorded.
pub fn asked_at(recording: Recording, file: FileId, asker: Download) -> Ms {
  require file < recording.files.size and asker.file < recording.files.size

  // Nothing can be asked for by a file that hasn't begun to arrive.
  claim result >= asker.first_byte

  found = recording.downloads[file].found
  recorded = recording.downloads[asker.file]
  is_finder = recording.files[file].askers.first() == asker.file
  if is_finder and found < recorded.end {
    // It was read as it came in, as HTML is.
    return min(asker.first_byte + (found - recorded.first_byte), asker.end)
  }

  asker.end + max(0, found - recorded.end)
}

// One of `downloads` asks for the file at that moment. A file that nothing asks for, such as the
// page itself, is found when it was in the recording.
pub spec fn is_found_at(
  recording: Recording,
  file: FileId,
  moment: Ms,
  downloads: [Download],
) -> Bool {
  if file >= recording.files.size { return false }
  askers = recording.files[file].askers
  if askers.is_empty() { return moment == recording.downloads[file].found }
  any asker in downloads {
    askers.has(asker.file) and asked_at(recording, file, asker) == moment
  }
}

// The file loads by itself, or one of `downloads` asks for it.
pub spec fn is_wanted(recording: Recording, file: FileId, downloads: [Download]) -> Bool {
  require file < recording.files.size

  askers = recording.files[file].askers
  askers.is_empty() or (any asker in downloads { askers.has(asker.file) })
}
