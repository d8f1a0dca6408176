import test_tabs { BrowserTab, css, wait }
import /site/src/examples { heavy_pair, late_font, script_chain, three_hosts }
import ./steps { open_with, replace_with, times_of }

with test_tabs

fn figures(tab: BrowserTab) -> List<Text> { tab.texts(css(".figure")) }
fn listed(tab: BrowserTab) -> List<Text> { tab.texts(css(".struck-files > *")) }
fn offered(tab: BrowserTab) -> List<Text> { tab.texts(css(".fixes button")) }
fn marked(tab: BrowserTab) -> List<Text> { tab.texts(css(".file:has(.fix-mark) .name")) }

fn estimated(tab: BrowserTab, row: Int) -> List<Int> {
  times_of(tab, "[data-file='{row}'] .estimated")
}

fn preload(tab: BrowserTab, name: Str) {
  tab.click("Explain {name}")
  tab.click("Preload")
}

fn shrink(tab: BrowserTab, size: Str) {
  tab.type("New size", size)
  tab.press("enter")
}

test "preloads are drawn, called a best case, and undone one at a time" {
  tab = open_with(script_chain)
  preload(tab, "view.js")
  expect estimated(tab, 2) == [100, 290] and estimated(tab, 3) == [430, 510]
  expect tab.texts(css(".fate")) == [
    "In the estimate it arrives at 290 ms (310 ms sooner). That's early, since it's needed at 410 ms.",
  ]
  expect figures(tab) == [
    "First paint 190 ms sooner 750 ms → 560 ms",
    "Fully loaded 190 ms sooner 700 ms → 510 ms",
    "Size no change 0 B → 0 B",
    "Downloads no change 4 → 4",
  ]
  expect listed(tab) == ["Best case with", "view.js preloaded"] and marked(tab) == ["view.js"]
  expect tab.is_visible("Estimate (best case)")

  preload(tab, "data.json")
  expect estimated(tab, 3) == [100, 180] and tab.has_text(css(".fate"), "needed at 430 ms")
  expect figures(tab)[..2]
    == ["First paint 270 ms sooner 750 ms → 480 ms", "Fully loaded 300 ms sooner 700 ms → 400 ms"]

  tab.click("Undo view.js preloaded")
  expect figures(tab)[0] == "First paint 80 ms sooner 750 ms → 670 ms"
    and marked(tab) == ["data.json"]
}

test "a fix whose file is gone stays listed, and works again when that's put back" {
  tab = open_with(script_chain)
  recorded = figures(tab)
  preload(tab, "view.js")
  tab.click("Strike out main.js")
  expect tab.texts(css(".file:not(.removed) .name")) == ["/"]
  expect figures(tab)[0] == "First paint 600 ms sooner 750 ms → 150 ms"
  expect listed(tab)
    == ["Best case without", "main.js", "and with", "view.js preloaded (gone)", "Undo all"]

  tab.click("Put back main.js")
  expect figures(tab)[0] == "First paint 190 ms sooner 750 ms → 560 ms"

  tab.click("Strike out data.json")
  tab.click("Undo all")
  expect figures(tab) == recorded and tab.count(css(".estimated, .fix-mark, .fix")) == 0
}

test "a preload that delays the paint says so, and another load clears it" {
  tab = open_with(late_font)
  preload(tab, "font.woff2")
  expect estimated(tab, 2) == [60, 210] and estimated(tab, 1) == [200, 420]
  expect figures(tab)[0] == "First paint 120 ms later 320 ms → 440 ms"

  replace_with(tab, "url,start,end\na,0,10")
  expect figures(tab)[3] == "Downloads 1" and tab.count(css(".fix-mark, .fix")) == 0
}

test "a preconnect is offered for each host but the page's, and shows on all of its rows" {
  tab = open_with(three_hosts)
  tab.click("Explain shop.example")
  expect offered(tab).is_empty()
  tab.click("Explain b.js")
  expect offered(tab) == ["Preload", "Preconnect to cdn.example"]
  tab.click("Preconnect to cdn.example")
  expect estimated(tab, 1) == [160, 340] and estimated(tab, 2) == [200, 440]
  expect figures(tab)[1] == "Fully loaded 60 ms sooner 800 ms → 740 ms"
  expect listed(tab) == ["Estimated with", "cdn.example preconnected"]
  expect marked(tab) == ["a.js", "b.js"]

  tab.click("Numbers")
  expect tab.texts(css("tbody tr:has(.fix-mark) td:last-child")) == ["340 ms", "440 ms"]
  tab.click("Preconnect to cdn.example")
  expect tab.count(css(".fix-mark")) == 0
}

test "a fix can be applied and undone by keyboard" {
  tab = open_with(script_chain)
  for key in ["j", "j", "j"] { tab.press(key) }
  tab.focus("Preload")
  tab.press("enter")
  expect marked(tab) == ["view.js"] and tab.is_focused("Preload")
  tab.focus("Undo view.js preloaded")
  tab.press("enter")
  expect marked(tab).is_empty() and tab.is_focused(css(".summary"))
}

test "a shrunk file is drawn at its new size, with other shrinks and with strikes" {
  tab = open_with(heavy_pair)
  tab.click("Explain hero.jpg")
  shrink(tab, "300 kB")
  shrink(tab, "200 kB")
  expect listed(tab) == ["Estimated with", "hero.jpg shrunk to 200 kB"]
    and marked(tab) == ["hero.jpg"]
  expect estimated(tab, 1) == [100, 600] and estimated(tab, 2) == [100, 900]
  expect figures(tab)[2..] == ["Size 300 kB less 1.01 MB → 710 kB", "Downloads no change 3 → 3"]

  tab.click("Explain app.js")
  expect tab.value("New size") == ""
  shrink(tab, "400 kB")
  expect estimated(tab, 1) == [100, 600] and estimated(tab, 2) == [100, 800]
  tab.click("Strike out app.js")
  expect estimated(tab, 1) == [100, 400]
  tab.click("Shrink to 400 kB")
  expect marked(tab) == ["hero.jpg"]
}

test "a size that's refused gets its reason, and changes nothing" {
  tab = open_with(heavy_pair)
  tab.click("Explain hero.jpg")
  shrink(tab, "200 kB")
  before = (figures(tab), listed(tab))
  for (size, reason) in [
    ("0", "The size has to be above 0. To do without the file, strike it out."),
    ("500 kB", "The size has to be below the recorded 500,000 B."),
    ("2 MB", "The size has to be below the recorded 500,000 B."),
    ("small", "That isn't a size, such as 5120 or 48 kB."),
  ] {
    shrink(tab, size)
    expect tab.texts(css(".shrink [role=alert]")) == [reason]
      and (figures(tab), listed(tab)) == before
  }
}

test "only a file with bytes can be shrunk, and the strip draws its new size" {
  tab = open_with("url,size,start,first byte,end\na,52 kB,0,480,1000\nb,,0,480,490")
  tab.click("Explain b")
  expect tab.count(css(".shrink")) == 0
  tab.click("Explain a")
  shrink(tab, "4 kB")

  // What's left comes at the recorded rate, for 40 of the 520 ms.
  expect tab.attribute(css("#strip .estimated"), "points")
    == "46.15,100 46.15,0.0 47.12,0.0 47.12,0.0 50,0.0 50,100"
}

test "the fixes fit a phone" {
  host = "{"long-name.".repeat(8)}example"
  tab = open_with("url,size,start,setup,end\n/,,0,0,100\n//{host}/app.js,500 kB,300,50,900")
  tab.resize(360, 740)
  wait(100ms)
  preload(tab, "app.js")
  shrink(tab, "100 kB")
  tab.click("Preconnect to {host}")
  expect tab.count(css(".file .fix-mark")) == 3
  expect tab.is_visible(css(".file [aria-label='app.js preloaded'] svg"))
  for part in ["html", ".inspector", ".struck-files"] {
    expect not tab.overflows_horizontally(css(part))
  }
}
