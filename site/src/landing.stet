// Which download is the page. Any that come before it are the redirects that led there.
import ./download { FileId }
import ./recording { Kind }

// A table doesn't mark a redirect, but it asks for nothing except the next download, which is a
// document. A file of unknown kind is taken for one if a script or a style sheet is found through
// it.
pub fn find_page(kinds: [Kind?], all_askers: [List<FileId>]) -> FileId {
  require kinds.size == all_askers.size
  claim every id in 0..result { id + 1 < kinds.size and all_askers[id + 1].first() == id }

  var has_own_files = Set<FileId>(), has_code = Set<FileId>()
  for id, askers in all_askers {
    finder = askers.first() else continue
    if id != finder + 1 and askers.count(it => it < id) == 1 { has_own_files.add(finder) }
    if kinds[id] is some(:script | :style) { has_code.add(finder) }
  }

  var page: FileId = 0
  for id in 1..kinds.size {
    is_target = all_askers[id].first() == id - 1 and not has_own_files.has(id - 1)
    if not is_target or (kinds[id] else :document) != :document { break }
    if kinds[id] is not none or has_code.has(id) { page = id }
  }

  page
}
