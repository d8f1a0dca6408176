// Builds a recording from a table's rows, and fills in what the table leaves out.
import ./address { Origin }
import ./askers { find_askers }
import ./download { Download, FileId, Ms }
import ./entry { Entry, Problem, Sheet }
import ./faithful
import ./hosts
import ./landing { find_page }
import ./recording { Recording, Resource, cache_host, unnamed_host }
import ./sheet

// `notes` tells the reader where the table was odd, and what was made of that.
pub data Load { recording: Recording, recorded_paint: Ms?, notes: List<Text> }

pub fn read_load(text: Str) -> Load fails Problem { assemble(sheet.read_sheet(text)) }

// These claims tie the recording, from which the estimate's proofs start, to the table.
pub fn assemble(table: Sheet) -> Load {
  spec rows = table.in_order()
  claim result.recorded_paint == table.first_paint
  claim faithful.has_files_of(result.recording.files, rows)
  claim faithful.has_times_of(result.recording.downloads, rows)
  claim faithful.has_first_bytes_of(result.recording.downloads, result.recording.files, rows)
  claim faithful.has_found_times_of(result.recording.downloads, result.recording.files, rows)
  claim faithful.has_hosts_of(
    result.recording.downloads,
    result.recording.hosts.map(it => it.name),
    rows,
    result.recording.page,
  )
  claim every id, host in result.recording.hosts {
    faithful.has_limit_of(host, id, result.recording.downloads, rows)
  }

  claim every id, file in result.recording.files {
    faithful.has_likeliest_finder(id, file.askers, result.recording.downloads, rows)
  }

  claim faithful.has_guessed_found_times(
    result.recording.downloads, result.recording.files, result.recording.hosts,
  )
  claim faithful.has_blockers_of(result.recording.files, rows, table.first_paint)
  claim every id, it in result.recording.downloads {
    not result.recording.files[id].blocks_paint or it.end <= (table.first_paint else it.end)
  }

  claim faithful.has_brief_handovers(result.recording.downloads)

  entries = table.in_order()
  var notes = note_unanswered(entries), downloads = time_entries(entries)
  all_askers = find_askers(entries, edit downloads, edit notes)
  page = find_page(entries.map(known_kind), all_askers)
  host_names = place_on_hosts(edit downloads, entries, page)
  hosts.bridge_handovers(edit downloads)
  spec bridged = downloads
  time_discoveries(edit downloads, entries, all_askers)
  proof hosts.same_connections(bridged, downloads)

  var files =
    List.filled_by(entries.size, id => describe_file(id, entries[id], all_askers[id], page))
  mark_blockers(edit files, entries, page, table.first_paint, edit notes)
  var described = List<recording.Host>()
  for id, name in host_names {
    invariant described.map(it => it.name) == host_names[..id]

    described.push(hosts.describe_host(id, name, entries, downloads, edit notes))
  }

  made = Recording(files, described, downloads, page: page)
  proof hosts.same_connections(downloads, made.downloads)
  Load { recording: made, recorded_paint: table.first_paint, notes }
}

fn note_unanswered(entries: [Entry]) -> List<Text> {
  entries.filter(it => it.is_unanswered).map(it => "{address.short_name(it.url)} got no response.")
}

// Every download takes at least a millisecond. Its host has to wait until the page is known.
fn time_entries(entries: [Entry]) -> List<Download> {
  claim faithful.has_times_of(result, entries)
  claim every id, it in result {
    it.first_byte == faithful.stated_first_byte(entries[id]) and it.released == it.end
  }

  var downloads = List<Download>()
  for file, entry in entries {
    start = entry.start
    end = max(entry.end, start + 1)
    first_byte = min(entry.first_byte else (start + entry.setup), end - 1)
    sent = min(start + entry.setup, first_byte)
    downloads.push(Download {
      file,
      host: 0,
      found: start,
      ready: start,
      start,
      sent,
      first_byte,
      end,
      released: end,
    })
  }

  downloads
}

// Returns the hosts' names.
fn place_on_hosts(edit downloads: List<Download>, entries: [Entry], page: FileId) -> List<Text> {
  proved require downloads.size == entries.size
  claim faithful.has_hosts_of(downloads, result, entries, page)
  claim every id, it in downloads { it == Download { ..(old downloads)[id], host: it.host } }

  var names = List<Text>()
  for id, name in hosts_of(entries, page) {
    if not names.has(name) { names.push(name) }
    downloads[id].host = names.find(name) else panic("it was just added")
  }

  names
}

// The name of each row's host. Its scheme shows only where that tells two hosts apart.
fn hosts_of(entries: [Entry], page: FileId) -> List<Text> {
  claim result.size == entries.size
  claim every id, name in result { name == faithful.host_name(entries[id], entries, page) }

  home = page_origin(entries, page)
  origins = entries.map(entry => if entry.is_cached {
    Origin { name: cache_host }
  } else {
    address.origin(entry.url, is_page_http: home.is_http) else home
  })

  all = Set.of(origins)
  origins.map(it => if it.is_http and all.has(Origin { name: it.name }) {
    "http://{it.name}"
  } else {
    it.name
  })
}

// A redirect to a path stays on its host.
fn page_origin(entries: [Entry], page: FileId) -> Origin {
  claim result == faithful.page_origin(entries, page)

  for id in reverse 0..=page {
    invariant faithful.page_origin(entries, page) == faithful.page_origin(entries, max(0, id))

    if entries.get(id) is some(entry) and address.origin(entry.url) is some(named) { return named }
  }

  Origin { name: unnamed_host }
}

fn time_discoveries(edit downloads: List<Download>, entries: [Entry], all_askers: [List<FileId>]) {
  require downloads.size == entries.size == all_askers.size
  claim downloads.size == entries.size
  claim every id, it in downloads {
    found = if entries[id].found is some(stated) {
      max(stated, all_askers[id].first().map(finder => (old downloads)[finder].first_byte) else 0)
    } else {
      faithful.earliest_guess(all_askers[id], it.start, old downloads)
    }

    it == Download { ..(old downloads)[id], found: it.found, ready: it.found } and it.found == found
  }

  downloads = List.filled_by(downloads.size, id => {
    with_discovery(
      downloads[id],
      entries[id].found,
      all_askers[id].first().map(it => downloads[it]),
    )
  })
}

// If the table gives no time, this is the earliest likely one, and the recording may move it later.
fn with_discovery(download: Download, stated: Ms?, finder: Download?) -> Download {
  var found = stated else 0
  if finder is some(it) {
    has_arrived = stated is none and it.end <= download.start
    found = max(found, if has_arrived { it.end } else { it.first_byte })
  }

  Download { ..download, found, ready: found }
}

fn known_kind(entry: Entry) -> recording.Kind? {
  entry.kind else address.kind_by_extension(entry.url)
}

fn describe_file(id: FileId, entry: Entry, askers: [FileId], page: FileId) -> Resource {
  likely_kind: recording.Kind = if id <= page { :document } else { :data }
  Resource {
    url: entry.url,
    name: address.short_name(entry.url),
    kind: known_kind(entry) else likely_kind,
    is_preflight: entry.is_preflight,
    bytes: entry.bytes,
    askers,
    blocks_paint: false,
    has_found_time: entry.found is not none,
    has_first_byte: entry.first_byte is not none,
  }
}

// A table that marks any file is believed about them all. Otherwise the blockers are guessed.
fn mark_blockers(
  edit files: List<Resource>,
  entries: [Entry],
  page: FileId,
  paint: Ms?,
  edit notes: List<Text>,
) {
  proved require files.size == entries.size
  claim faithful.has_blockers_of(files, entries, paint)
  claim every id, file in files {
    identical(file, Resource { ..(old files)[id], blocks_paint: file.blocks_paint })
  }

  is_marked = entries.any(entry => entry.blocks_paint is not none)
  addresses = entries.map(entry => address.normal(entry.url))
  for id, entry in entries {
    is_in_time = paint.map(painted => entry.start < painted and entry.end <= painted) else true
    if entry.blocks_paint == true and not is_in_time {
      notes.push("{files[id].name} is marked as blocking, but the page painted before it arrived.")
    }

    // Browsers give a low priority to async and deferred scripts, and to style sheets for print.
    is_deferred = entry.is_low_priority and files[id].kind is :script | :style
    is_likely = not is_deferred
      and (id <= page or (not is_marked and usually_blocks(id, files, addresses, page)))
    files[id].blocks_paint = is_in_time and (entry.blocks_paint else is_likely)
  }
}

// These are the scripts and style sheets that the page names, and those style sheets' imports. One
// that loads by itself counts as the page's.
fn usually_blocks(id: FileId, files: [Resource], addresses: [Text], page: FileId) -> Bool {
  // Which copy of an asker is the finder goes by the times, and it may be a service worker's fetch.
  copies = match files[id].askers.first() {
    some(finder) => files[id].askers.filter(it => addresses[it] == addresses[finder])
    none => [page].list()
  }

  // A long page may be painted before its own end, but not before its style sheets.
  copies.any(it => it <= page or files[it].blocks_paint) and match files[id].kind {
    :script => copies.any(it => files[it].kind == :document)
    :style => copies.any(it => files[it].kind is :document | :style)
    :document | :font | :image | :media | :data => false
  }
}
