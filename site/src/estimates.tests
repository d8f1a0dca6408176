// Makes an estimate from a table, and reads it back.
import ./download { FileId, Ms }
import ./fixes { Fix }
import ./load { read_load }
import ./timeline { Timeline, estimate }

pub fn fixed(table: Str, fixes: [Fix], struck: [FileId] = []) -> Timeline {
  estimate(read_load(table), struck, fixes)
}

// Each download's start and end, in the table's order.
pub fn runs(timeline: Timeline) -> List<Text> {
  timeline.downloads.sorted_by(it => it.file).map(it => "{it.start}-{it.end}")
}

pub fn setups(timeline: Timeline) -> List<Ms> {
  timeline.downloads.sorted_by(it => it.file).map(it => it.setup())
}

pub fn needed(timeline: Timeline) -> List<Ms> {
  timeline.arrivals.sorted_by(it => it.file).map(it => it.needed)
}
