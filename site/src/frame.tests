const middle = Frame { from: 150.0, length: 400.0 }

test "a bar is cut off at the frame's edges" {
  expect middle.place(250, 350) == Place { left: 25.0, width: 25.0 }
  expect middle.place(0, 250) == Place { left: 0.0, width: 25.0 }
  expect middle.place(450, 900) == Place { left: 75.0, width: 25.0 }
  expect middle.place(0, 150) is none
    and middle.place(550, 600) is none
    and middle.place(200, 200) is none
}

expect middle.ticks(4) == [200, 300, 400, 500] and middle.ticks(3) == [200, 400]
expect middle.zoomed(4.0, 0.25) == Frame { from: 225.0, length: 100.0 }

test "no zooming or sliding loses the load" (last: u16, steps: List<(u8, u8, i8)>) {
  bounds = Frame.around(0, last)
  var frame = bounds
  for (scale, pivot, slide) in steps {
    frame = frame.zoomed((F64(scale) + 1.0) / 32.0, F64(pivot) / 255.0)
      .slid(F64(slide) / 50.0)
      .within(bounds)
    expect frame.from >= 0.0 and frame.to() <= bounds.to() + 0.001 and frame.length >= 10.0
    expect not frame.ticks(8).is_empty()
  }
}
