import test_tabs { BrowserTab, css }
import ./steps { figures, open_with, point_to, replace_with, small_site, times_of }

with test_tabs

const hint = "Drag across the chart to measure."

fn readout(tab: BrowserTab) -> Text { tab.texts(css(".readout p"))[0] }

fn drag(tab: BrowserTab, from: Int, to: Int, row: Int = 0) {
  point_to(tab, from, row)
  tab.pointer_down()
  point_to(tab, to, row)
  tab.pointer_up()
}

// The last 50 kB of film.mp4 arrive in that time, and all 20 kB of site.css.
test "a drag either way snaps to its row's edges and to the first paint" {
  tab = open_with(small_site)
  (from, to) = each((547, 753), (747, 553))
  drag(tab, from, to, row: 3)
  expect readout(tab) == "200 ms from 550 ms to the first paint, in which 70 kB arrived"
  expect times_of(tab, "#tracks .measured") == [550, 750]
  tab.click("Zoom to the measurement")
  expect times_of(tab, "#tracks") == [540, 760] and times_of(tab, "#strip .measured") == [550, 750]
  tab.click("Clear the measurement")
  expect readout(tab) == hint and tab.count(css(".measured")) == 0
}

test "a drag snaps to the estimated paint too" {
  tab = open_with("""
    url,asked by,start,end,blocking
    /,,0,100,yes
    site.css,/,100,400,yes
    app.js,/,100,900,yes
    first paint,950
    """)
  tab.click("Strike out app.js")
  expect figures(tab)[0] == "First paint 500 ms sooner 950 ms → 450 ms"
  drag(tab, 102, 448, row: 1)
  expect readout(tab).starts_with("350 ms from 100 ms to the estimated paint")
}

test "a zoomed chart measures what it shows, and a drag stops at its edge" {
  tab = open_with(small_site)
  tab.click("Zoom in")
  drag(tab, 300, 200)
  expect readout(tab) == "40 ms from 260 ms to 300 ms, in which 60 kB arrived"
  point_to(tab, 500)
  expect readout(tab).starts_with("40 ms")
}

test "with Shift held, a drag slides the chart and keeps the measurement" {
  tab = open_with(small_site)
  tab.press("m")
  tab.click("Zoom in")
  tab.key_down("shift")
  drag(tab, 500, 400)
  expect times_of(tab, "#tracks") == [360, 880]
  expect readout(tab) == "750 ms from 0 ms to the first paint, in which 580 kB arrived"
}

test "a drag that's interrupted puts the earlier measurement back" {
  tab = open_with(small_site)
  tab.press("m")
  tab.finger_down(css("#tracks"), 100.0, 300.0)
  tab.finger_move(css("#tracks"), 200.0, 300.0)
  expect not readout(tab).starts_with("750 ms")
  if each(true, false) {
    tab.cancel_touch()
  } else {
    tab.finger_down(css("#tracks"), 400.0, 300.0, finger: 2)
  }

  expect readout(tab).starts_with("750 ms")
}

test "Escape or another load clears the measurement" {
  tab = open_with(small_site)
  tab.press("m")
  if each(true, false) { tab.press("escape") } else { replace_with(tab, "url,start,end\na,0,9") }
  expect readout(tab) == hint
}
