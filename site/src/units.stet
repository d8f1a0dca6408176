// How figures are written on the page.

pub fn ms(time: Int) -> Text { "{time.with_commas()} ms" }

pub fn size(bytes: Int) -> Text {
  if bytes < 1000 { return "{bytes} B" }
  if bytes < 9950 { return "{(F64(bytes) / 1000.0).to_fixed(1)} kB" }
  if bytes < 999_500 { return "{(bytes + 500) / 1000} kB" }
  "{(F64(bytes) / 1_000_000.0).to_fixed(2)} MB"
}

pub fn rate(bytes_per_ms: F64) -> Text {
  kilobits = bytes_per_ms * 8.0
  if kilobits < 999.5 {
    "{kilobits.to_fixed(0)} kbit/s"
  } else {
    "{(kilobits / 1000.0).to_fixed(1)} Mbit/s"
  }
}

pub fn time_change(recorded: Int, estimated: Int) -> Text {
  if estimated == recorded { return "no change" }
  if estimated < recorded {
    "{ms(recorded - estimated)} sooner"
  } else {
    "{ms(estimated - recorded)} later"
  }
}

expect [999, 1000, 9949, 9950, 999_499, 999_500].map(size)
  == ["999 B", "1.0 kB", "9.9 kB", "10 kB", "999 kB", "1.00 MB"]

expect rate(100.0) == "800 kbit/s" and rate(1250.0) == "10.0 Mbit/s"
expect time_change(2000, 800) == "1,200 ms sooner" and time_change(5, 7) == "2 ms later"
