// The changes to a load that keep all of its files.
import ./download { Download, FileId, Ms }
import ./recording { Recording }

pub type Fix = preload(FileId)

// Whether this load can take the fix.
pub fn Fix.suits(self, recording: Recording) -> Bool {
  match self {
    :preload(file) => recording.page < file < recording.files.size
  }
}

// When preloads and preconnects begin. It's none unless the page is one of `downloads`.
pub fn hint_time(recording: Recording, downloads: [Download]) -> Ms? {
  page = try downloads.first_where(it => it.file == recording.page)
  if (try recording.files.get(page.file)).has_first_byte { page.first_byte } else { page.end }
}
