// Turns the names in a table's "asked by" column into the files that they mean.
import ./address
import ./download { Download, FileId }
import ./entry { Entry }

// The files that go by each name, in the order that they started.
type Directory = Map<Text, List<FileId>>

// Returns each file's askers, with the one that it was discovered through first.
pub fn find_askers(
  entries: [Entry],
  downloads: [Download],
  edit notes: List<Text>,
) -> List<List<FileId>> {
  directory = make_directory(entries)
  var all = List<List<FileId>>()
  for id, entry in entries {
    var askers = named_askers(id, entries, directory, edit notes)
    askers.sort_by(asker => (not is_in_time(downloads[asker], downloads[id]), downloads[asker].end))
    if askers.first() is some(finder) and not is_in_time(downloads[finder], downloads[id]) {
      notes.push(
        "{address.short_name(entry.url)} started before any file that asked for it had begun to arrive, so it's taken to load by itself."
      )
      askers.clear()
    }

    all.push(askers)
  }

  all
}

fn is_in_time(asker: Download, download: Download) -> Bool {
  asker.file < download.file and asker.first_byte <= download.start
}

fn named_askers(
  id: FileId,
  entries: [Entry],
  directory: Directory,
  edit notes: List<Text>,
) -> List<FileId> {
  own_name = address.short_name(entries[id].url)
  var askers = List<FileId>()
  for name in entries[id].asked_by {
    matches = look_up(name, entries, directory).filter(other => other != id)
    asker = matches.first() else {
      notes.push("{own_name} is asked for by “{name}”, which isn't another file in the table.")
      continue
    }

    if matches.any(other => entries[other].url != entries[asker].url) {
      notes.push(
        "Several files are called “{name}”. {own_name} is taken to mean {entries[asker].url}."
      )
    }

    if not askers.has(asker) { askers.push(asker) }
  }

  askers
}

fn make_directory(entries: [Entry]) -> Directory {
  var directory = Directory()
  for id, entry in entries {
    names: List<Text> = [entry.url, address.split_host(entry.url).1, address.short_name(entry.url)]
    for name in Set.of(names) { directory.get_or_insert(name, []).push(id) }
  }

  directory
}

// A whole address wins over a path or a short name. Browsers add a line, as in "app.js:12".
fn look_up(name: Str, entries: [Entry], directory: Directory) -> List<FileId> {
  (before, line) = name.cut_last(':')
  has_line = not directory.has(name) and (line else "").to_int() is not none
  wanted = if has_line { before } else { name }
  matches = directory.get(wanted) else return []
  exact = matches.filter(id => entries[id].url == wanted)
  if exact.is_empty() { matches } else { exact }
}
