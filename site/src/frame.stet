// The stretch of time that the chart shows. It's in fractions of a millisecond, so that a slow drag
// isn't rounded away.
pub data Frame { from: F64, length: F64 }

// Where something is drawn, in percent of the frame's width.
pub data Place { left: F64, width: F64 }

const shortest_length = 10.0

// Shows this time with a little room on each side, though none before 0.
pub fn Frame.around(first: Int, last: Int) -> Frame {
  margin = (F64(last - first) * 0.04).round()
  from = max(0.0, F64(first) - margin)
  Frame { from, length: max(shortest_length, F64(last) + margin - from) }
}

// The nearest frame that's inside `bounds`.
pub fn Frame.within(self, bounds: Frame) -> Frame {
  length = min(@length, bounds.length)
  Frame { from: max(bounds.from, min(@from, bounds.to() - length)), length }
}

// The moment that's `pivot` of the way across stays where it is.
pub fn Frame.zoomed(self, scale: F64, pivot: F64) -> Frame {
  length = max(shortest_length, @length / scale)
  Frame { from: @from + (@length - length) * pivot, length }
}

pub fn Frame.slid(self, widths: F64) -> Frame { Frame { ..self, from: @from + @length * widths } }

pub fn Frame.to(self) -> F64 { @from + @length }

pub fn Frame.has(self, moment: Int) -> Bool { @from <= F64(moment) <= @to() }

// A moment that's out of sight is at the nearer edge.
pub fn Frame.percent(self, moment: Int) -> F64 {
  to_hundredths(((F64(moment) - @from) * 100.0 / @length).clamp(0.0, 100.0))
}

// It's none if no part of that time is in sight.
pub fn Frame.place(self, from: Int, to: Int) -> Place? {
  if from >= to or F64(to) <= @from or F64(from) >= @to() { return none }
  left = @percent(from)
  Place { left, width: to_hundredths(@percent(to) - left) }
}

// Round moments in the frame, with no more than `most` steps across it.
pub fn Frame.ticks(self, most: Int) -> List<Int> {
  step = round_step(@length / F64(max(1, most)))
  var ticks = List<Int>()
  var tick = whole(@from.ceil()).ceil_div(step) * step
  while F64(tick) < @to() {
    ticks.push(tick)
    tick += step
  }

  ticks
}

fn round_step(least: F64) -> Int {
  var power = 1
  loop {
    for digit in [1, 2, 5] {
      if F64(digit * power) >= least { return digit * power }
    }

    power *= 10
  }
}

fn to_hundredths(number: F64) -> F64 { (number * 100.0).round() / 100.0 }

pub fn whole(number: F64) -> Int {
  number.round().to_int() else panic("a chart's figures are finite")
}
