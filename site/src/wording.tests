import ./load { read_load }

test "a lazy file's fate says if it would have come after the paint anyway, or there's no paint" {
  load = read_load("url,start,end\n/,0,100\na.png,500,600\nfirst paint,200")
  lazy: List<Fix> = [:lazy(1)]
  (struck, opening) = each(
    (
      List<FileId>(),
      "It was put off until the first paint, at 200 ms, though it isn't needed until 500 ms anyway.",
    ),
    ([FileId(0)].list(), "Without the page, there's no paint to put it off until."),
  )
  expect explain_fate(
    load.recording,
    1,
    struck,
    timeline.estimate(load, struck, fixes: lazy),
    fixes: lazy,
  ) == "{opening} In the estimate it arrives at 600 ms (no change)."
}
