import ./load { read_load }

test "blockers are tried first, and then the files that bring in the most bytes" {
  load = read_load("""
    url,asked by,start,end,size,blocking
    /,,0,1,900
    photo,/,1,2,50
    loader,/,1,2,1
    style,/,1,2,1,yes
    film,loader,2,3,80
    """)
  expect candidates(load.recording) == [3, 2, 4, 1]
}

test "the best are three for the paint, and then two others for the whole load" {
  gains = [(10, 0), (40, 900), (20, 5), (30, 0), (0, 70), (0, 60), (-5, 80), (0, 0)]
  tried = List.filled_by(gains.size, file => Suggestion {
    file,
    paint_gain: gains[file].0,
    finish_gain: gains[file].1,
  })

  expect best(tried).map(it => it.file) == [1, 3, 2, 6, 4]
  expect best(tried[7..]).is_empty()
}
