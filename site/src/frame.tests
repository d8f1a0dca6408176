const middle = Frame { from: 150.0, length: 400.0 }

test "a bar is cut off at the frame's edges" {
  expect middle.place(250, 350) == Place { left: 25.0, width: 25.0 }
  expect middle.place(0, 250) == Place { left: 0.0, width: 25.0 }
  expect middle.place(450, 900) == Place { left: 75.0, width: 25.0 }
  expect middle.place(0, 150) is none
    and middle.place(550, 600) is none
    and middle.place(200, 200) is none
}

expect middle.ticks(4) == [200, 300, 400, 500] and middle.ticks(3) == [200, 400]
