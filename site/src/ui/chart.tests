import test_tabs { css, wait }
import /site/src/samples { Sample }
import ./steps { open_with, small_site, times_of }

with test_tabs

test "each bar lies where the table puts it" {
  tab = open_with(small_site)
  expect times_of(tab, "[data-file='3'] .discovery") == [100, 200]
  expect times_of(tab, "[data-file='3'] .queue") == [200, 550]
  expect times_of(tab, "[data-file='4'] .setup") == [600, 700]
  expect times_of(tab, "[data-file='4'] .server") == [700, 750]
  expect times_of(tab, "[data-file='4'] .transfer") == [750, 850]
  expect times_of(tab, "#tracks .paint")[0] == 750
  expect tab.texts(css("[data-file='3'] .queue")) == ["Waiting for a free connection 350 ms"]
  expect tab.attribute(css("[data-file='4'] .setup"), "data-tip") == "Connection setup: 100 ms"
  expect tab.texts(css(".file:has(.blocker) .name")) == ["shop", "app.js", "site.css"]
  expect tab.texts(css(".file .size"))[..2] == ["10 kB", "400 kB"]
}

test "the strip adds up the files that arrive together" {
  tab = open_with(
    "url,size,start,first byte,end\na,52 kB,0,260,780\nb,78 kB,0,520,780\nc,0,0,910,1000"
  )
  expect tab.texts(css("#peak")) == ["Peak 3.2 Mbit/s"]
  expect tab.attribute(css("#strip .recorded"), "points")
    == "25,100 25,75.0 50,75.0 50,0.0 75,0.0 75,100.0 87.5,100.0 87.5,100.0 96.15,100.0 96.15,100"
}

test "a table with no sizes says why the strip is empty" {
  expect open_with("url,start,end\na,0,0")
    .is_visible("Give the table a size column to see the bandwidth.")
}

test "no label lies over a green bar, or is cut off" {
  tab = open_with(Sample.app.text)
  tab.click("Explain session.json")
  tab.click("Preload")
  wait(100ms)
  var labels = 0
  for row in 0..17 {
    green = tab.bounding_box(css("[data-file='{row}'] .estimated"))
    track = tab.bounding_box(css("[data-file='{row}']"))
    expect green.height >= 10.0 and green.y + green.height <= track.y + track.height
    for cause in ["discovery", "setup"] {
      if tab.count(css("[data-file='{row}'] .{cause} span")) == 0 { continue }
      label = tab.bounding_box(css("[data-file='{row}'] .{cause} span"))
      bar = tab.bounding_box(css("[data-file='{row}'] .{cause}"))
      expect label.y + label.height <= green.y
      expect track.y <= bar.y <= label.y and label.y + label.height <= bar.y + bar.height
      labels += 1
    }
  }

  expect labels == 18
}
