// The changes to a load that keep all of its files.
import ./download { Download, FileId, HostId, Ms }
import ./recording { Recording, cache_host }

pub type Fix = preload(FileId) | preconnect(HostId)

// Whether this load can take the fix.
pub fn Fix.suits(self, recording: Recording) -> Bool {
  match self {
    :preload(file) => recording.page < file < recording.files.size
    :preconnect(id) => recording.hosts.get(id) is some(host)
      and host.usual_setup > 0
      and host.name != cache_host
      and id != recording.downloads.get(recording.page)?.host
  }
}

// When preloads and preconnects begin. It's none unless the page is one of `downloads`.
pub fn hint_time(recording: Recording, downloads: [Download]) -> Ms? {
  page = try downloads.first_where(it => it.file == recording.page)
  if (try recording.files.get(page.file)).has_first_byte { page.first_byte } else { page.end }
}

pub fn preconnected_hosts(all: [Fix]) -> List<HostId> {
  claim every host: HostId { result.has(host) == all.has(:preconnect(host)) }

  all.filter_map(fix => if fix is :preconnect(host) { host } else { none })
}
