// A table's rows, as they were written.
import ./download { Ms }
import ./recording { Kind }

pub data Entry {
  url: Text,
  asked_by: List<Text> = [],
  bytes: Size = 0,
  found: Ms? = none,
  start: Ms,
  setup: Ms = 0,
  first_byte: Ms? = none,
  end: Ms,
  kind: Kind? = none,
  blocks_paint: Bool? = none,
  is_low_priority: Bool = false,
  is_multiplexed: Bool = false,
  limit: Limit? = none,
}

pub type Limit = Size where it >= 1

pub data Sheet { entries: List<Entry>, first_paint: Ms? = none }

// Why a text can't be used. Lines are counted from 1.
pub data Problem { message: Text, line: Size? = none }
