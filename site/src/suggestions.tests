import ./load { read_load }

test "blockers are tried first, and then the files that bring in the most bytes" {
  load = read_load("""
    url,asked by,start,end,size,blocking
    /,,0,1,900
    photo,/,1,2,50
    loader,/,1,2,1
    style,/,1,2,1,yes
    film,loader,2,3,80
    """)
  expect candidates(load.recording) == [3, 2, 4, 1]
}
