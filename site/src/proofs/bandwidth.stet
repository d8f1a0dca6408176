// Why counting the trims that free a part beside a transfer counts the downloads that rule 9 does.
part of bandwidth

proof fn counts_freed_parts(line: Line, trims: [Trim], left: Download) {
  require trims.size <= line.recording.downloads.size
  require every id, it in trims { line.is_trim_of(it, line.recording.downloads[id]) }
  claim trims.filter(it => it.is_freeing()).count(other => other.frees_beside(left))
    == line.recording.downloads[..trims.size].count(
      it => line.frees_between(it, left.first_byte, left.end)
    )

  if trims.size > 0 { counts_freed_parts(line, trims[..trims.size - 1], left) }
}
