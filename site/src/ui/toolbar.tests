import test_tabs { BrowserTab, css }
import ./steps { open_with, point_to, replace_with, small_site, times_of }

with test_tabs

fn shown(tab: BrowserTab) -> List<Int> { times_of(tab, "#tracks") }

test "the buttons and keys zoom and slide, and stay within the load" {
  tab = open_with(small_site)
  expect shown(tab) == [0, 1040] and tab.is_disabled("Zoom out")
  tab.click("Zoom in")
  expect shown(tab) == [260, 780]
  expect times_of(tab, "[data-file='3'] .queue") == [260, 550]
  tab.press("[")
  expect shown(tab) == [130, 650]
  for _ in 0..5 { tab.press("]") }
  expect shown(tab) == [520, 1040]
  tab.click("Up to first paint")
  expect shown(tab) == [0, 780]
  tab.press("-")
  expect shown(tab) == [0, 1040] and tab.is_disabled("Whole load")
}

test "dragging the ruler slides the chart, and another load starts whole" {
  tab = open_with(small_site)
  tab.click("Zoom in")
  width = tab.bounding_box(css("#ruler")).width
  tab.point_at(css("#ruler"), width / 2.0, 30.0)
  tab.pointer_down()
  tab.point_at(css("#ruler"), width / 4.0, 30.0)
  tab.pointer_up()
  expect shown(tab) == [390, 910]
  replace_with(tab, "url,start,end\na,0,2000")
  expect shown(tab) == [0, 2080]
}

// A test's wheel never has Ctrl held, so zooming by it can't be tried here.
test "the wheel slides the chart only when it's turned sideways" {
  tab = open_with(small_site)
  tab.click("Zoom in")
  tab.scroll_by(css("#tracks"), 20.0, -100.0)
  expect shown(tab) == [260, 780]
  tab.scroll_by(css("#tracks"), tab.bounding_box(css("#tracks")).width / 4.0, 0.0)
  expect shown(tab) == [390, 910]
}

test "two fingers pinch" {
  tab = open_with(small_site)
  (tracks, width) = (css("#tracks"), tab.bounding_box(css("#tracks")).width)
  tab.finger_down(tracks, width * 0.4, 50.0, finger: 1)
  tab.finger_down(tracks, width * 0.6, 50.0, finger: 2)
  tab.finger_move(tracks, width * 0.3, 50.0, finger: 1)
  tab.finger_move(tracks, width * 0.7, 50.0, finger: 2)
  expect shown(tab) == [260, 780]
}
