// A page's load as it was recorded, with the facts about it that the estimate relies on.
import ./download { Download, FileId, HostId, Ms, in_use, use_only_falls }

pub type Kind = document | style | script | font | image | media | data

pub data Resource {
  url: Text,
  name: Text,
  kind: Kind,
  // It only asks another origin whether a request for the same address is allowed.
  is_preflight: Bool = false,
  bytes: Size,
  // The files that asked for this one. The first is the one through which it was discovered.
  askers: List<FileId>,
  blocks_paint: Bool,
  // If the table doesn't say when a file was discovered, that's taken to be when it was ready.
  has_found_time: Bool,
  // If it doesn't give the first byte, the transfer includes the wait for the server.
  has_first_byte: Bool,
}

// Files from the cache take no connection, so they have a host of their own, with room for them
// all.
pub const cache_host = "browser cache"

// The host of a page whose address names none.
pub const unnamed_host = "this site"

// A host's name as a sentence begins with it. A real one is left as it's spelled.
pub fn opening_name(host: Str) -> Text {
  if host == unnamed_host { "This site" } else { host }
}

pub data Host {
  name: Text,
  limit: Size,
  // On HTTP/2 and HTTP/3, downloads share one connection, and the limit is on its streams.
  is_multiplexed: Bool,
  usual_setup: Ms,
  // The connections that were used, though the table doesn't show them being opened.
  unseen_connections: Size = 0,
} where limit >= 1

// No host ever has more downloads under way than its limit.
pub spec fn keeps_limits(downloads: [Download], hosts: [Host]) -> Bool {
  every host in 0..hosts.size {
    every moment: Ms { in_use(downloads, host, moment) <= hosts[host].limit }
  }
}

pub spec fn is_full(downloads: [Download], host: HostId, limit: Size, from: Int, to: Int) -> Bool {
  every moment: Ms {
    if from <= moment < to { in_use(downloads, host, moment) >= limit }
  }
}

// A download that's ready waits only for as long as all of its host's connections are taken.
pub spec fn waits_only_when_full(downloads: [Download], hosts: [Host]) -> Bool {
  every it in downloads {
    it.host < hosts.size and is_full(downloads, it.host, hosts[it.host].limit, it.ready, it.start)
  }
}

pub spec fn had_room_before(
  downloads: [Download],
  hosts: [Host],
  host: HostId,
  moment: Ms,
) -> Bool {
  host < hosts.size and in_use(downloads, host, moment - 1) < hosts[host].limit
}

// A host's usual setup is one that it was seen to take, or 0 if it took none. On a shared
// connection, it's the longest.
pub spec fn has_seen_setup(host: Host, id: HostId, downloads: [Download]) -> Bool {
  is_seen = any it in downloads { it.host == id and it.setup() == host.usual_setup }
  is_longest = every it in downloads { it.host != id or it.setup() <= host.usual_setup }
  if host.usual_setup == 0 {
    is_longest
  } else {
    is_seen and (is_longest or not host.is_multiplexed)
  }
}

// A file was discovered through an earlier one that had begun to arrive, unless nothing asked for
// it.
fn follows_finder(file: Resource, download: Download, downloads: [Download]) -> Bool {
  finder = file.askers.first() else return true
  finder < download.file < downloads.size and downloads[finder].first_byte <= download.found
}

// Each file has one download, and they're in the order that they started.
fn is_consistent(files: [Resource], hosts: [Host], downloads: [Download]) -> Bool {
  files.size == downloads.size
    and (every id, it in downloads { it.file == id and it.host < hosts.size })
    and (every id, it in downloads {
      every earlier in 0..id { downloads[earlier].start <= it.start }
    })
    and files.all(file => file.askers.all(asker => asker < files.size))
    and (every id, file in files { follows_finder(file, downloads[id], downloads) })
}

spec fn mirrors_askers(asks_for: [List<FileId>], files: [Resource]) -> Bool {
  every asker, asked in asks_for {
    every id: FileId {
      asked.has(id) == (id < files.size and files[id].askers.has(asker))
    }
  }
}

fn invert_askers(files: [Resource]) -> List<List<FileId>> {
  claim result.size == files.size and mirrors_askers(result, files)

  var asks_for = List.filled(files.size, List<FileId>())
  for id, file in files {
    spec before = asks_for
    for at, asker in file.askers {
      invariant every i, asked in asks_for {
        every other: FileId {
          asked.has(other) == (before[i].has(other) or (other == id and file.askers[..at].has(i)))
        }
      }

      asks_for[asker].push(id)
    }
  }

  asks_for
}

// Each file up to the page was discovered through the one before it.
spec fn leads_to(page: FileId, files: [Resource]) -> Bool {
  every id in 0..page { id + 1 < files.size and files[id + 1].askers.first() == id }
}

pub type Recording {
  pub readonly files: List<Resource>,
  pub readonly hosts: List<Host>,
  pub readonly downloads: List<Download>,
  // The files that each one asks for. A file may have thousands of askers, too many to search.
  pub readonly asks_for: List<List<FileId>>,
  // The files before this one are the redirects that led to it.
  pub readonly page: FileId,
}
  claim is_consistent(@files, @hosts, @downloads)
  claim @asks_for.size == @files.size and mirrors_askers(@asks_for, @files)
  claim every id, host in @hosts { has_seen_setup(host, id, @downloads) }
  claim leads_to(@page, @files)
  claim keeps_limits(@downloads, @hosts)
  claim waits_only_when_full(@downloads, @hosts)

// A host has been full from `since` up to the latest start on it.
data Rush { since: Ms = 0, latest_start: Ms = 0 }

// No table says when a download was ready, so this works it out from how long its host had been
// full.
pub fn Recording.new(
  take files: List<Resource>,
  take hosts: List<Host>,
  given: [Download],
  page: FileId = 0,
) -> Recording {
  require is_consistent(files, hosts, given)
  proved require every id, host in hosts { has_seen_setup(host, id, given) }
  proved require leads_to(page, files)
  claim identical(result.files, old files) and identical(result.hosts, old hosts)
  claim result.page == page
  claim every id, it in result.downloads {
    it == Download { ..given[id], found: it.found, ready: it.ready }
      and it.found == if result.files[id].has_found_time { given[id].found } else { it.ready }
  }

  claim every id, it in result.downloads {
    it.ready >= given[id].found
      and (it.ready == given[id].found
        or had_room_before(result.downloads, result.hosts, it.host, it.ready))
  }

  var downloads = List<Download>()
  var rushes = List.filled(hosts.size, Rush {})
  for id, download in given {
    invariant downloads.size == id and rushes.size == hosts.size
    invariant every i, it in downloads {
      it == Download { ..given[i], found: it.found, ready: it.ready } and it.found >= given[i].found
    }

    invariant keeps_limits(downloads, hosts) and waits_only_when_full(downloads, hosts)
    invariant every it in downloads { it.start <= rushes[it.host].latest_start }
    invariant every i, rush in rushes {
      is_full(downloads, i, hosts[i].limit, rush.since, rush.latest_start)
    }

    invariant every i, rush in rushes {
      had_room_before(downloads, hosts, i, rush.since)
        and (id == given.size or rush.since <= given[id].start)
    }

    invariant every i, it in downloads {
      it.ready == given[i].found or had_room_before(downloads, hosts, it.host, it.ready)
    }

    (host, start) = (download.host, download.start)
    limit = hosts[host].limit
    if in_use(downloads, host, start) >= limit {
      panic("a host's limit is below its recorded peak")
    }

    proof use_only_falls(downloads, host, rushes[host].latest_start)
    was_full = start == rushes[host].latest_start or in_use(downloads, host, start - 1) >= limit
    since = if was_full { rushes[host].since } else { start }
    rushes[host] = Rush { since, latest_start: start }

    ready = max(download.found, since)
    found = if files[id].has_found_time { download.found } else { ready }
    downloads.push(Download { ..download, found, ready })
  }

  asks_for = invert_askers(files)
  Recording { files, hosts, downloads, asks_for, page }
}
