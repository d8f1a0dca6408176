// The stretch of time that the chart shows. It's in fractions of a millisecond, so that a slow drag
// isn't rounded away.
pub data Frame { from: F64, length: F64 }

// Where something is drawn, in percent of the frame's width.
pub data Place { left: F64, width: F64 }

const shortest_length = 10.0

// Shows everything up to `last`, with a little room after it.
pub fn Frame.around(last: Int) -> Frame {
  Frame { from: 0.0, length: max(shortest_length, (F64(last) * 1.04).round()) }
}

pub fn Frame.to(self) -> F64 { @from + @length }

pub fn Frame.has(self, moment: Int) -> Bool { @from <= F64(moment) <= @to() }

// A moment that's out of sight is at the nearer edge.
pub fn Frame.percent(self, moment: Int) -> F64 {
  to_hundredths(((F64(moment) - @from) * 100.0 / @length).clamp(0.0, 100.0))
}

// It's none if no part of that time is in sight.
pub fn Frame.place(self, from: Int, to: Int) -> Place? {
  if from >= to or F64(to) <= @from or F64(from) >= @to() { return none }
  left = @percent(from)
  Place { left, width: to_hundredths(@percent(to) - left) }
}

// Round moments in the frame, with no more than `most` steps across it.
pub fn Frame.ticks(self, most: Int) -> List<Int> {
  step = round_step(@length / F64(max(1, most)))
  var ticks = List<Int>()
  var tick = whole(@from.ceil()).ceil_div(step) * step
  while F64(tick) < @to() {
    ticks.push(tick)
    tick += step
  }

  ticks
}

fn round_step(least: F64) -> Int {
  var power = 1
  loop {
    for digit in [1, 2, 5] {
      if F64(digit * power) >= least { return digit * power }
    }

    power *= 10
  }
}

fn to_hundredths(number: F64) -> F64 { (number * 100.0).round() / 100.0 }

pub fn whole(number: F64) -> Int {
  number.round().to_int() else panic("a chart's figures are finite")
}
