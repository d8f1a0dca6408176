// Reads a table's cells as people and browsers write them.
import unicode
import ./download { Ms }

// A larger time is a clock's, and isn't counted from the start of a load.
const longest_ms = 86_400_000.0

// With sizes up to this, bytes times milliseconds always fits in an Int.
const most_bytes = 100_000_000_000.0

table ms_in(unit: Str) -> F64? {
  "" or "ms"                => 1.0
  "s" or "sec" or "seconds" => 1000.0
  else                      => none
}

table bytes_in(unit: Str) -> F64? {
  "" or "b" or "bytes" => 1.0
  "k" or "kb"          => 1000.0
  "kib"                => 1024.0
  "mb"                 => 1_000_000.0
  "mib"                => 1_048_576.0
  else                 => none
}

// What a comma in a number means. If it may be either, it separates thousands where it can.
pub type Comma = decimal | either

// One number whose comma can only be a decimal mark settles that for those that go with it.
pub fn comma_in(column: [Text]) -> Comma {
  numbers = column.map(cell => Text(split_amount(cell).0))
  if numbers.any(it => it.has(',') and not may_be_grouped(it)) { :decimal } else { :either }
}

// `usual_unit` is the one in the column's heading, for a cell that has none.
pub fn read_time(cell: Str, usual_unit: Str = "", comma: Comma = :either) -> Ms? {
  (number, unit) = try read_amount(cell, usual_unit, comma)
  ms = number * (try ms_in(unit))
  if ms > longest_ms { return none }
  Ms.of(try ms.round().to_int())
}

pub fn read_bytes(cell: Str, usual_unit: Str = "", comma: Comma = :either) -> Size? {
  if is_cached(cell) { return 0 }
  (number, unit) = try read_amount(cell, usual_unit, comma)
  bytes = number * (try bytes_in(unit))
  if bytes > most_bytes { return none }
  Size.of(try bytes.round().to_int())
}

// Browsers write "(disk cache)" and the like in place of a size.
pub fn is_cached(size: Str) -> Bool { size.lower_ascii().contains("cache") }

pub table read_yes_or_no(lowercase: Str) -> Bool? {
  "yes" or "y" or "true" or "1" or "blocking" => true
  "no" or "n" or "false" or "0" or "non-blocking" => false
  else                                        => none
}

pub fn is_multiplexed(protocol: Str) -> Bool {
  name = protocol.lower_ascii()
  ["h2", "h3", "http/2", "http/3", "quic"].any(prefix => name.starts_with(prefix))
}

pub fn is_low_priority(priority: Str) -> Bool {
  priority.lower_ascii() is "low" | "verylow" | "lowest"
}

pub fn is_preflight(kind: Str) -> Bool { kind.lower_ascii() == "preflight" }

const number_bytes = ascii_set("0123456789.,")

fn read_amount(cell: Str, usual_unit: Str, comma: Comma) -> (F64, Text)? {
  (written, unit) = split_amount(cell)
  is_grouped = may_be_grouped(written) and (comma == :either or written.has('.'))
  number = try written.replace(",", if is_grouped { "" } else { "." }).to_float()
  (number, (if unit.is_empty() { usual_unit } else { unit }).lower_ascii())
}

fn split_amount(cell: Str) -> (Str, Str) {
  amount = unicode.trim(cell)
  number = amount.first_bytes(amount.bytes.skip(0, number_bytes))
  (number, unicode.trim(amount.strip_prefix(number) else panic("it begins with its number")))
}

fn may_be_grouped(number: Str) -> Bool {
  groups = number.cut('.').0.split(',').list()
  groups.size > 1
    and 1 <= groups[0].size <= 3
    and groups[0] != "0"
    and groups[1..].all(group => group.size == 3)
}

expect read_time("120") == 120 and read_time("119.6 ms") == 120 and read_time("1.25s") == 1250
expect read_time("1,250.4") == 1250 and read_time("1,25 s") == 1250 and read_time("0,125s") == 125
expect read_time("2", usual_unit: "s") == 2000 and read_time("2 ms", usual_unit: "s") == 2
expect read_time(each("", "-5", "soon", "5 kB", "1e3", "1.250,5", "1799999999999")) is none
expect read_bytes("12.5 kB") == 12_500 and read_bytes("2KiB") == 2048
expect read_bytes("(disk cache)") == 0 and read_bytes("1.5", usual_unit: "MB") == 1_500_000
expect read_bytes(each("big", "3 ms", "999999999 MB")) is none
expect is_multiplexed("HTTP/2.0") and is_multiplexed("h3-29") and not is_multiplexed("http/1.1")
