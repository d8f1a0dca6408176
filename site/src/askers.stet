// Turns the names in a table's "asked by" column into the files that they mean.
import ./address
import ./download { Download, FileId }
import ./entry { Entry }
import ./faithful

// Each file's address in its normal form, and the files that go by each name, in the order that
// they started.
type Directory { addresses: List<Text>, files: Map<Text, List<FileId>> }

// Times that disagree by no more than this were only rounded differently.
const rounding_ms = 2

// Returns each file's askers, with the one that it was discovered through first.
pub fn find_askers(
  entries: [Entry],
  edit downloads: List<Download>,
  edit notes: List<Text>,
) -> List<List<FileId>> {
  proved require faithful.has_times_of(downloads, entries)
  claim result.size == entries.size and faithful.has_times_of(downloads, entries)
  claim every id, it in downloads {
    was = (old downloads)[id]
    it.host == was.host and it.released == was.released
  }

  claim every id, it in downloads {
    it.first_byte == (old downloads)[id].first_byte
      or (any other, askers in result {
        askers.first() == id and entries[other].start == it.first_byte
      })
  }

  claim every id, askers in result {
    faithful.has_likeliest_finder(id, askers, downloads, entries)
  }

  directory = make_directory(entries)
  var all = List<List<FileId>>()
  for id, entry in entries {
    var askers = named_askers(id, entries, directory, edit notes)
    put_finder_first(edit askers, id, entry, downloads)
    if askers.first() is some(finder) {
      if finder < id {
        arrive_before(entry, edit downloads[finder], edit notes)
      } else {
        notes.push(
          "{address.short_name(entry.url)} started before any file that asked for it, so it's taken to load by itself."
        )
        askers.clear()
      }
    }

    all.push(askers)
  }

  all
}

// A row whose earliest askers started when it did has to follow one of them. This gives each row
// its turn, which is put off until one has had its own. Rows that only ask for each other come
// last.
pub fn break_ties(entries: [Entry]) -> List<Int> {
  directory = make_directory(entries)
  last = Int(entries.size)
  var turns = List.filled(entries.size, last), next = 0
  var waiting_for = List.filled(entries.size, List<FileId>()), notes = List<Text>()
  for id, entry in entries {
    askers = named_askers(id, entries, directory, edit notes)
      .filter(it => entries[it].start <= entry.start)
    if not askers.is_empty() and askers.all(it => turns[it] == last) {
      for asker in askers { waiting_for[asker].push(id) }
      continue
    }

    var due: List<FileId> = [id]
    while due.pop() is some(row) {
      if turns[row] != last { continue }
      turns[row] = next
      next += 1
      due.extend(waiting_for[row].reversed())
    }
  }

  turns
}

fn put_finder_first(edit askers: List<FileId>, id: FileId, entry: Entry, downloads: [Download]) {
  require askers.all(it => it < downloads.size)
  claim is_permutation(askers, old askers)
  claim every asker in askers {
    (finder, other) = (downloads[askers[0]], downloads[asker])
    (lateness(finder, id, entry), finder.end) <= (lateness(other, id, entry), other.end)
  }

  askers.sort_by(it => (lateness(downloads[it], id, entry), downloads[it].end))
}

// The lower this is, the less the table's times have to bend for `asker` to be the file's finder.
fn lateness(asker: Download, id: FileId, entry: Entry) -> Int {
  if asker.file >= id { return 3 }
  if asker.first_byte <= (entry.found else entry.start) { return 0 }
  if asker.first_byte <= entry.start { 1 } else { 2 }
}

// Something of the finder must have come by the time that `entry` started, if only an early hint.
fn arrive_before(entry: Entry, edit finder: Download, edit notes: List<Text>) {
  if finder.first_byte > entry.start + rounding_ms {
    notes.push(
      "{address.short_name(entry.url)} started before its asker's first byte, so that byte is taken to have come by then."
    )
  }

  first_byte = min(finder.first_byte, entry.start)
  finder = Download { ..finder, sent: min(finder.sent, first_byte), first_byte }
}

fn named_askers(
  id: FileId,
  entries: [Entry],
  directory: Directory,
  edit notes: List<Text>,
) -> List<FileId> {
  own_name = address.short_name(entries[id].url)

  // An asker that has no row can't be struck out, so the file doesn't depend on its others.
  unknown = entries[id].asked_by.filter(written => not is_known(written, directory))
  for name in unknown {
    notes.push(
      "{own_name} is asked for by “{name}”, which isn't another file in the table, so it's taken to load by itself."
    )
  }

  if not unknown.is_empty() { return [] }
  var askers = List<FileId>()
  for name in entries[id].asked_by.flat_map(written => names_in(written, directory)) {
    matches = look_up(name, directory).filter(other => other != id)
    asker = matches.first() else {
      notes.push("{own_name} is asked for by “{name}”, which isn't another file in the table.")
      continue
    }

    // The table can't say which download of an address did the asking, so they all count.
    copies = matches.filter(other => directory.addresses[other] == directory.addresses[asker])
    if copies.size < matches.size {
      notes.push(
        "Several files are called “{name}”. {own_name} is taken to mean {entries[asker].url}."
      )
    }

    if not askers.has(asker) { askers.extend(copies) }
  }

  askers
}

fn is_known(written: Str, directory: Directory) -> Bool {
  directory.has(without_line(written, directory)) or names_a_file(written, directory)
}

// People list files in many ways, but an address may have any of those marks in it too.
fn names_in(written: Str, directory: Directory) -> List<Text> {
  // An address is known whatever its fragment is, even if that's really the rest of a list.
  is_one_name = directory.has(without_line(written, directory))
    and not names_a_file("#{written.cut('#').1 else ""}", directory)
  if is_one_name or not names_a_file(written, directory) { [written] } else { parts_of(written) }
}

fn names_a_file(list: Str, directory: Directory) -> Bool {
  parts_of(list).any(it => directory.has(without_line(it, directory)))
}

fn parts_of(list: Str) -> List<Text> {
  var spaced = Text(list)
  for mark in [",", ";", "|", "+"] { spaced = spaced.replace(mark, " ") }
  spaced.split(' ').list().filter(it => not it.is_empty()).map(it => Text(it))
}

fn make_directory(entries: [Entry]) -> Directory {
  addresses = entries.map(entry => address.normal(entry.url))
  var files = Map<Text, List<FileId>>()
  for id, url in addresses {
    (path, short) = (address.split_host(url).1, address.short_name(url))
    var names: List<Text> = [url, path, short]
    if address.query(url) is some(query) { names += ["{path}?{query}", "{short}?{query}"] }
    for name in Set.of(names) { files.get_or_insert(name, []).push(id) }
  }

  Directory { addresses, files }
}

fn Directory.has(self, name: Str) -> Bool { @files.has(address.normal(name)) }

// A whole address wins over a path or a short name.
fn look_up(name: Str, directory: Directory) -> List<FileId> {
  wanted = address.normal(without_line(name, directory))
  matches = directory.files.get(wanted) else return []
  exact = matches.filter(id => directory.addresses[id] == wanted)
  if exact.is_empty() { matches } else { exact }
}

// Browsers add a line, as in "app.js:12".
fn without_line(name: Str, directory: Directory) -> Str {
  (before, line) = name.cut_last(':')
  has_line = not directory.has(name) and (line else "").to_int() is not none
  if has_line { before } else { name }
}
