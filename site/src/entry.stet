// A table's rows, as they were written.
import ./askers
import ./download { Ms }
import ./recording { Kind }

pub data Entry {
  url: Text,
  asked_by: List<Text> = [],
  bytes: Size = 0,
  is_cached: Bool = false,
  found: Ms? = none,
  start: Ms,
  setup: Ms = 0,
  first_byte: Ms? = none,
  end: Ms,
  kind: Kind? = none,
  is_preflight: Bool = false,
  blocks_paint: Bool? = none,
  is_low_priority: Bool = false,
  is_unanswered: Bool = false,
  is_multiplexed: Bool = false,
  limit: Limit? = none,
}

pub type Limit = Size where it >= 1

pub data Sheet { entries: List<Entry>, first_paint: Ms? = none }

// Rows that start together stay in the order that they were written, unless one has to follow its
// asker.
pub fn Sheet.in_order(self) -> List<Entry> {
  claim is_permutation(result, @entries)
  claim every id, it in result {
    every earlier in 0..id { result[earlier].start <= it.start }
  }

  sorted = @entries.sorted_by(entry => entry.start)
  turns = askers.break_ties(sorted)
  paired = List.filled_by(sorted.size, id => (sorted[id], turns[id]))
  prove paired.map(it => it.0) == sorted
  paired.sorted_by(((entry, turn)) => (entry.start, turn)).map(it => it.0)
}

// Why a text can't be used. Lines are counted from 1.
pub data Problem { message: Text, line: Size? = none }
