// The changes to a load that keep all of its files.
import ./cells
import ./download { Download, FileId, HostId, Ms }
import ./lazy
import ./recording { Recording, Resource, cache_host }

pub type Fix =
  | preload(FileId)
  | preconnect(HostId)
  | shrink(file: FileId, bytes: Size)
  | lazy(FileId)

// Whether this load can take the fix.
pub fn Fix.suits(self, recording: Recording) -> Bool {
  match self {
    :preload(file) => recording.page < file < recording.files.size
    :preconnect(id) => recording.hosts.get(id) is some(host)
      and host.usual_setup > 0
      and host.name != cache_host
      and id != recording.downloads.get(recording.page)?.host
    :shrink(file, bytes) => 0 < bytes < (recording.files.get(file)?.bytes else 0)
    :lazy(file) => file < recording.files.size and lazy.obstacle(recording, file) is none
  }
}

pub type Refusal = not_a_size | empty | no_smaller

// The fix that shrinks a file to a size that was typed.
pub fn read_shrink(recording: Recording, id: FileId, typed: Str) -> Fix fails Refusal {
  require id < recording.files.size
  spec size = cells.read_bytes(typed)
  claim succeeds == (size is some(stated) and 0 < stated < recording.files[id].bytes)
  claim if succeeds {
    result.suits(recording) and result == :shrink(id, size else 0)
  }

  bytes = cells.read_bytes(typed) else fail Refusal.not_a_size
  if bytes == 0 { fail Refusal.empty }
  if bytes >= recording.files[id].bytes { fail Refusal.no_smaller }
  :shrink(id, bytes)
}

pub fn Fix.applies_to(self, download: Download) -> Bool {
  match self {
    :preload(file) | :shrink(file, _) | :lazy(file) => file == download.file
    :preconnect(host) => host == download.host
  }
}

// Takes a fix off if it's on, and otherwise puts it on. No file is left both lazy and preloaded.
pub fn toggled(all: [Fix], fix: Fix) -> List<Fix> {
  claim result.has(fix) == not all.has(fix)
  claim every other: Fix {
    other == fix or result.has(other) == (all.has(other) and (all.has(fix) or fix.rival() != other))
  }

  claim if not has_both(all) { not has_both(result) }

  if all.has(fix) { return all.filter(other => other != fix) }
  all.filter(other => fix.rival() != other) + [fix]
}

fn Fix.rival(self) -> Fix? {
  match self {
    :preload(file) => :lazy(file)
    :lazy(file) => :preload(file)
    :preconnect(_) | :shrink(_, _) => none
  }
}

spec fn has_both(all: [Fix]) -> Bool {
  any file: FileId { all.has(:lazy(file)) and all.has(:preload(file)) }
}

// When preloads and preconnects begin. It's none unless the page is one of `downloads`.
pub fn hint_time(recording: Recording, downloads: [Download]) -> Ms? {
  claim if result is some(hint) {
    any it in downloads {
      it.file == recording.page
        and hint == if recording.files[it.file].has_first_byte { it.first_byte } else { it.end }
    }
  } else {
    recording.files.is_empty() or (every it in downloads { it.file != recording.page })
  }

  page = try downloads.first_where(it => it.file == recording.page)
  if (try recording.files.get(page.file)).has_first_byte { page.first_byte } else { page.end }
}

pub fn preloaded_among(all: [Fix], files: [FileId]) -> List<FileId> {
  claim every file: FileId {
    result.has(file) == (files.has(file) and all.has(:preload(file)))
  }

  claim if all.is_empty() { result.is_empty() }

  files.filter(file => all.has(:preload(file)))
}

pub fn preconnected_hosts(all: [Fix]) -> List<HostId> {
  claim every host: HostId { result.has(host) == all.has(:preconnect(host)) }
  claim if all.is_empty() { result.is_empty() }

  all.filter_map(fix => if fix is :preconnect(host) { host } else { none })
}

// The lazy ones of `files`. Without the page, there's no paint to put them off until.
pub fn lazy_among(all: [Fix], files: [FileId], page: FileId) -> List<FileId> {
  claim every file: FileId {
    result.has(file) == (files.has(file) and all.has(:lazy(file)) and files.has(page))
  }

  claim if all.is_empty() { result.is_empty() }

  files.filter(file => all.has(:lazy(file)) and files.has(page))
}

// The size that a file is shrunk to, if it is.
pub fn new_size(all: [Fix], id: FileId) -> Size? {
  claim if result is some(bytes) {
    all.has(:shrink(id, bytes))
  } else {
    every bytes: Size { not all.has(:shrink(id, bytes)) }
  }

  for fix in all {
    if fix is :shrink(file, bytes) and file == id { return bytes }
  }

  none
}

pub fn size_with(all: [Fix], recording: Recording, id: FileId) -> Size {
  new_size(all, id) else recording.files[id].bytes
}

// The recording's files at their new sizes.
pub fn resized(all: [Fix], recording: Recording) -> List<Resource> {
  files = recording.files
  List.filled_by(files.size, id => Resource { ..files[id], bytes: size_with(all, recording, id) })
}
