// What it means for a recording to say what its table does. `rows` are in the order that they
// started, so each has its file's position.
import ./address { Origin }
import ./download { Download, FileId, HostId, Ms, was_as_busy }
import ./entry { Entry }
import ./recording { Host, Resource, cache_host, had_room_before }

pub spec fn has_files_of(files: [Resource], rows: [Entry]) -> Bool {
  files.size == rows.size
    and (every id, file in files {
      file.url == rows[id].url
        and file.bytes == rows[id].bytes
        and file.has_found_time == (rows[id].found is not none)
        and file.has_first_byte == (rows[id].first_byte is not none)
    })
}

// With none given, it comes as the request goes out. A transfer takes at least a millisecond.
pub spec fn stated_first_byte(row: Entry) -> Int {
  min(row.first_byte else (row.start + row.setup), max(row.start, row.end - 1))
}

// A first byte may be sooner than its row says, and then it cuts the setup short.
pub spec fn has_times_of(downloads: [Download], rows: [Entry]) -> Bool {
  downloads.size == rows.size
    and (every id, it in downloads {
      it.file == id
        and it.start == rows[id].start
        and it.sent == min(rows[id].start + rows[id].setup, it.first_byte)
        and it.first_byte <= stated_first_byte(rows[id])
        and it.end == max(rows[id].end, rows[id].start + 1)
    })
}

// A first byte is its row's, unless a file that was discovered through it had already started.
pub spec fn has_first_bytes_of(downloads: [Download], files: [Resource], rows: [Entry]) -> Bool {
  downloads.size == files.size == rows.size
    and (every id, it in downloads {
      it.first_byte == stated_first_byte(rows[id])
        or (any other, file in files {
          file.askers.first() == id and rows[other].start == it.first_byte
        })
    })
}

// A file was found when its row says, or at its finder's first byte if that's later. If the row
// doesn't say, it was never held back.
pub spec fn has_found_times_of(downloads: [Download], files: [Resource], rows: [Entry]) -> Bool {
  downloads.size == files.size == rows.size
    and (every id, it in downloads {
      match (rows[id].found, files[id].askers.first()) {
        (some(stated), some(finder)) =>
          finder < id and it.found == max(stated, downloads[finder].first_byte)
        (some(stated), none) => it.found == stated
        (none, _) => it.found == it.ready
      }
    })
}

// If any earlier asker had begun to arrive when the row says that it was found, then so had its
// finder, which ended no later. So the row keeps that time.
pub spec fn has_likeliest_finder(
  id: FileId,
  askers: [FileId],
  downloads: [Download],
  rows: [Entry],
) -> Bool {
  finder = askers.first() else return true
  if not (finder < id < rows.size and downloads.size == rows.size) { return false }
  found = rows[id].found else rows[id].start
  every asker in askers {
    if asker < id and stated_first_byte(rows[asker]) <= found {
      downloads[finder].first_byte <= found and downloads[finder].end <= downloads[asker].end
    }
  }
}

// With no time in its row, a file isn't found before its finder's end, or if it had started by
// then, before its finder's first byte.
pub spec fn earliest_guess(askers: [FileId], start: Ms, downloads: [Download]) -> Ms {
  first = askers.first() else return 0
  finder = downloads.get(first) else return 0
  if finder.end <= start { finder.end } else { finder.first_byte }
}

// It's found later than that only if its host had room a moment before. So no part of a queue is
// put down to late discovery.
pub spec fn has_guessed_found_times(
  downloads: [Download],
  files: [Resource],
  hosts: [Host],
) -> Bool {
  downloads.size == files.size
    and (every id, it in downloads {
      earliest = earliest_guess(files[id].askers, it.start, downloads)
      files[id].has_found_time
        or it.found == earliest
        or (it.found > earliest and had_room_before(downloads, hosts, it.host, it.found))
    })
}

// Only a file that had arrived by the paint blocks it, and a row that says yes or no is believed.
pub spec fn has_blockers_of(files: [Resource], rows: [Entry], paint: Ms?) -> Bool {
  files.size == rows.size
    and (every id, row in rows {
      if paint is some(painted) and max(row.end, row.start + 1) > painted {
        not files[id].blocks_paint
      } else {
        row.blocks_paint is none or row.blocks_paint == files[id].blocks_paint
      }
    })
}

// A page that names no host is on that of the redirect that led to it.
pub spec fn page_origin(rows: [Entry], page: FileId) -> Origin {
  if rows.get(page) is some(row) and address.origin(row.url) is some(named) { return named }
  if page > 0 { page_origin(rows, page - 1) } else { Origin { name: "this site", is_http: false } }
}

// A row takes the page's host or scheme if it names none.
spec fn origin_of(row: Entry, page: Origin) -> Origin {
  if row.is_cached { return Origin { name: cache_host, is_http: false } }
  address.origin(row.url, is_page_http: page.is_http) else page
}

// Where http and https both occur on one name, the http host's name says so.
pub spec fn host_name(row: Entry, rows: [Entry], page: FileId) -> Str {
  home = page_origin(rows, page)
  own = origin_of(row, home)
  has_https = any other in rows { origin_of(other, home) == Origin { ..own, is_http: false } }
  if own.is_http and has_https { "http://{own.name}" } else { own.name }
}

// Each download is on the host that its row names, and no host is listed twice.
pub spec fn has_hosts_of(
  downloads: [Download],
  names: [Text],
  rows: [Entry],
  page: FileId,
) -> Bool {
  downloads.size == rows.size
    and (every id, it in downloads {
      it.host < names.size and names[it.host] == host_name(rows[id], rows, page)
    })
    and (every id, name in names {
      every earlier in 0..id { names[earlier] != name }
    })
}

// A host's limit is the largest that its rows give, or else its protocol's. It's higher only if
// that many of its downloads were under way at once.
pub spec fn has_limit_of(host: Host, id: HostId, downloads: [Download], rows: [Entry]) -> Bool {
  if downloads.size != rows.size { return false }
  is_shared = any i, row in rows { downloads[i].host == id and row.is_multiplexed }
  if host.is_multiplexed != is_shared { return false }
  if host.name == cache_host { return host.limit >= rows.size }

  was_reached = was_as_busy(downloads, id, host.limit)
  if (every i, row in rows { downloads[i].host != id or row.limit is none }) {
    usual = if is_shared { 100 } else { 6 }
    return host.limit == usual or (host.limit > usual and was_reached)
  }

  (every i, row in rows { downloads[i].host != id or (row.limit else 1) <= host.limit })
    and (was_reached
      or (any i, row in rows {
        downloads[i].host == id and row.limit is some(limit) and limit == host.limit
      }))
}

// A connection is free at its download's end, or within 20 ms as another on that host starts.
pub spec fn has_brief_handovers(downloads: [Download]) -> Bool {
  every it in downloads {
    it.released == it.end
      or (it.released <= it.end + 20
        and (any next in downloads { next.host == it.host and next.start == it.released }))
  }
}
