import test_tabs { BrowserTab, css, wait }
import /site/src/examples {
  chat_widget, heavy_pair, heavy_three, held_picture, late_font, photo_first, script_chain,
  three_hosts,
}
import ./steps { figures, open_with, replace_with, times_of }

with test_tabs

fn changes(tab: BrowserTab) -> List<Text> { tab.texts(css(".change-list > *")) }
fn offered(tab: BrowserTab) -> List<Text> { tab.texts(css(".fixes button")) }
fn marked(tab: BrowserTab) -> List<Text> { tab.texts(css(".file:has(.fix-mark) .name")) }

fn estimated(tab: BrowserTab, row: Int) -> List<Int> {
  times_of(tab, "[data-file='{row}'] .estimated")
}

fn preload(tab: BrowserTab, name: Str) {
  tab.click("Explain {name}")
  tab.click("Preload")
}

fn load_lazily(tab: BrowserTab, name: Str) {
  tab.click("Explain {name}")
  tab.click("Load lazily")
}

fn shrink(tab: BrowserTab, size: Str) {
  tab.type("New size", size)
  tab.press("enter")
}

test "preloads are drawn, called a best case, and undone one at a time" {
  tab = open_with(script_chain)
  preload(tab, "view.js")
  expect estimated(tab, 2) == [100, 290] and estimated(tab, 3) == [430, 510]
  expect tab.texts(css(".fate")) == [
    "In the estimate it arrives at 290 ms (310 ms sooner). That's early, since it's needed at 410 ms.",
  ]
  expect figures(tab) == [
    "First paint 190 ms sooner 750 ms → 560 ms",
    "Fully loaded 190 ms sooner 700 ms → 510 ms",
    "Downloads no change 4 → 4",
  ]
  expect changes(tab) == ["Best case with", "view.js preloaded"] and marked(tab) == ["view.js"]
  expect tab.is_visible("Estimate (best case)")

  preload(tab, "data.json")
  expect estimated(tab, 3) == [100, 180] and tab.has_text(css(".fate"), "needed at 430 ms")
  expect figures(tab)[..2]
    == ["First paint 270 ms sooner 750 ms → 480 ms", "Fully loaded 300 ms sooner 700 ms → 400 ms"]

  tab.click("Undo view.js preloaded")
  expect figures(tab)[0] == "First paint 80 ms sooner 750 ms → 670 ms"
    and marked(tab) == ["data.json"]
}

test "a fix whose file is gone stays listed, and works again when that's put back" {
  tab = open_with(script_chain)
  recorded = figures(tab)
  preload(tab, "view.js")
  tab.click("Strike out main.js")
  expect tab.texts(css(".file:not(.removed) .name")) == ["/"]
  expect figures(tab)[0] == "First paint 600 ms sooner 750 ms → 150 ms"
  expect changes(tab)
    == ["Best case without", "main.js", "and with", "view.js preloaded (gone)", "Undo all"]

  tab.click("Put back main.js")
  expect figures(tab)[0] == "First paint 190 ms sooner 750 ms → 560 ms"

  tab.click("Strike out data.json")
  tab.click("Undo all")
  expect figures(tab) == recorded and tab.count(css(".estimated, .fix-mark, .fix")) == 0
}

test "a preload that delays the paint says so, and another load clears it" {
  tab = open_with(late_font)
  preload(tab, "font.woff2")
  expect estimated(tab, 2) == [60, 210] and estimated(tab, 1) == [200, 420]
  expect figures(tab)[0] == "First paint 120 ms later 320 ms → 440 ms"

  replace_with(tab, "url,start,end\na,0,10")
  expect figures(tab)[2] == "Downloads 1" and tab.count(css(".fix-mark, .fix")) == 0
}

test "a preconnect is offered for each host but the page's, and shows on all of its rows" {
  tab = open_with(three_hosts)
  tab.click("Explain shop.example")
  expect offered(tab).is_empty()
  tab.click("Explain b.js")
  expect offered(tab) == ["Preload", "Preconnect to cdn.example"]
  tab.click("Preconnect to cdn.example")
  expect estimated(tab, 1) == [160, 340] and estimated(tab, 2) == [200, 440]
  expect figures(tab)[1] == "Fully loaded 60 ms sooner 800 ms → 740 ms"
  expect changes(tab) == ["Estimated with", "cdn.example preconnected"]
  expect marked(tab) == ["a.js", "b.js"]

  tab.click("Numbers")
  expect tab.texts(css("tbody tr:has(.fix-mark) td:last-child")) == ["340 ms", "440 ms"]
  tab.click("Preconnect to cdn.example")
  expect tab.count(css(".fix-mark")) == 0
}

test "a fix can be applied and undone by keyboard" {
  tab = open_with(script_chain)
  for key in ["j", "j", "j"] { tab.press(key) }
  tab.focus("Preload")
  tab.press("enter")
  expect marked(tab) == ["view.js"] and tab.is_focused("Preload")
  tab.focus("Undo view.js preloaded")
  tab.press("enter")
  expect marked(tab).is_empty() and tab.is_focused(css(".summary"))
}

test "a shrunk file is drawn at its new size, with other shrinks and with strikes" {
  tab = open_with(heavy_pair)
  tab.click("Explain hero.jpg")
  shrink(tab, "300 kB")
  shrink(tab, "200 kB")
  expect changes(tab) == ["Estimated with", "hero.jpg shrunk to 200 kB"]
    and marked(tab) == ["hero.jpg"]
  expect estimated(tab, 1) == [100, 600] and estimated(tab, 2) == [100, 900]
  expect figures(tab)[2..] == ["Size 300 kB less 1.01 MB → 710 kB", "Downloads no change 3 → 3"]

  tab.click("Explain app.js")
  expect tab.value("New size") == ""
  shrink(tab, "400 kB")
  expect estimated(tab, 1) == [100, 600] and estimated(tab, 2) == [100, 800]
  tab.click("Strike out app.js")
  expect estimated(tab, 1) == [100, 400]
  tab.click("Shrink to 400 kB")
  expect marked(tab) == ["hero.jpg"]
}

test "a size that's refused gets its reason, and changes nothing" {
  tab = open_with(heavy_pair)
  tab.click("Explain hero.jpg")
  shrink(tab, "200 kB")
  before = (figures(tab), changes(tab))
  for (size, reason) in [
    ("0", "The size has to be above 0. To do without the file, strike it out."),
    ("500 kB", "The size has to be below the recorded 500,000 B."),
    ("2 MB", "The size has to be below the recorded 500,000 B."),
    ("small", "That isn't a size, such as 5120 or 48 kB."),
  ] {
    shrink(tab, size)
    expect tab.texts(css(".shrink [role=alert]")) == [reason]
      and (figures(tab), changes(tab)) == before
  }
}

test "only a file with bytes can be shrunk, and the strip draws its new size" {
  tab = open_with("url,size,start,first byte,end\na,52 kB,0,480,1000\nb,,0,480,490")
  tab.click("Explain b")
  expect tab.count(css(".shrink")) == 0
  tab.click("Explain a")
  shrink(tab, "4 kB")

  // What's left comes at the recorded rate, for 40 of the 520 ms.
  expect tab.attribute(css("#strip .estimated"), "points")
    == "46.15,100 46.15,0.0 47.12,0.0 47.12,0.0 50,0.0 50,100"
}

test "the fixes fit a phone" {
  host = "{"long-name.".repeat(8)}example"
  tab = open_with("url,size,start,setup,end\n/,,0,0,100\n//{host}/app.js,500 kB,300,50,900")
  tab.resize(360, 740)
  wait(100ms)
  preload(tab, "app.js")
  shrink(tab, "100 kB")
  tab.click("Preconnect to {host}")
  expect tab.count(css(".file .fix-mark")) == 3
  expect tab.is_visible(css(".file [aria-label='app.js preloaded'] svg"))
  for part in ["html", ".inspector", ".change-list"] {
    expect not tab.overflows_horizontally(css(part))
  }
}

test "a lazy file is drawn from the paint, explained, and called a best case" {
  tab = open_with(photo_first)
  load_lazily(tab, "photo.jpg")
  expect [1, 2, 3].map(row => estimated(tab, row)) == [[410, 1030], [90, 390], [200, 300]]
  expect figures(tab)[..2]
    == ["First paint 210 ms sooner 620 ms → 410 ms", "Fully loaded 330 ms later 700 ms → 1,030 ms"]
  expect changes(tab) == ["Best case with", "photo.jpg loaded lazily"]
    and marked(tab) == ["photo.jpg"]
  expect tab.is_visible("Estimate (best case)")
  expect tab.texts(css(".fate")) == [
    "It was put off until the first paint, at 410 ms. In the estimate it arrives at 1,030 ms (330 ms later).",
  ]

  tab.click("Strike out app.js")
  expect estimated(tab, 1) == [220, 840] and tab.has_text(css(".fate"), "paint, at 220 ms.")
  tab.click("Strike out /")
  expect changes(tab).has("photo.jpg loaded lazily (gone)")

  replace_with(tab, "url,start,end\na,0,10")
  expect figures(tab)[2] == "Downloads 1" and tab.count(css(".fix-mark, .fix")) == 0
}

test "preloading a file and loading it lazily each take the other off" {
  tab = open_with(photo_first)
  load_lazily(tab, "photo.jpg")
  tab.click("Strike out app.js")
  tab.click("Put back app.js")
  tab.click("Preload")
  expect changes(tab) == ["Best case with", "photo.jpg preloaded"]
  expect estimated(tab, 1) == [60, 680]
    and figures(tab)[0] == "First paint no change 620 ms → 620 ms"

  preload(tab, "site.css")
  load_lazily(tab, "photo.jpg")
  expect changes(tab)
    == ["Best case with", "site.css preloaded", "photo.jpg loaded lazily", "Undo all"]
}

test "the details say why a file can't be loaded lazily" {
  tab = open_with("""
    url,asked by,start,end,blocking
    /,,0,50
    en.html,/,50,100
    tags.js,en.html,100,200
    site.css,tags.js,200,300,yes
    photo.jpg,en.html,200,400
    """)
  for (name, reason) in [
    ("/", "it's a redirect on the way to the page"),
    ("en.html", "it's the page itself"),
    ("tags.js", "it leads to site.css, which the first paint waits for"),
    ("site.css", "it blocks the first paint"),
  ] {
    tab.click("Explain {name}")
    expect tab.texts(css(".not-lazy")) == ["It can't be loaded lazily, since {reason}."]
    expect not offered(tab).has("Load lazily")
  }

  tab.click("Explain photo.jpg")
  expect offered(tab) == ["Preload", "Load lazily"] and tab.count(css(".not-lazy")) == 0
}

test "a lazy file combines with a preconnect and a shrink, and all can be undone" {
  tab = open_with(chat_widget)
  load_lazily(tab, "chat.js")
  expect estimated(tab, 2) == [550, 750] and estimated(tab, 3) == [780, 850]
  tab.click("Preconnect to chat.example")
  expect estimated(tab, 2) == [550, 670] and estimated(tab, 3) == [700, 770]

  replace_with(tab, heavy_three)
  recorded = figures(tab)
  load_lazily(tab, "hero.jpg")
  shrink(tab, "100 kB")
  expect estimated(tab, 3) == [630, 930]
  expect figures(tab)[..2] == [
    "First paint 200 ms sooner 830 ms → 630 ms",
    "Fully loaded 200 ms sooner 1,200 ms → 1,000 ms",
  ]
  tab.click("Undo all")
  expect figures(tab) == recorded and tab.count(css(".estimated, .fix-mark, .fix")) == 0
}

test "a file can be loaded lazily and put back by keyboard, on a phone" {
  tab = open_with(heavy_three)
  tab.resize(360, 740)
  wait(100ms)
  for key in ["j", "j", "j"] { tab.press(key) }
  tab.focus("Load lazily")
  tab.press("enter")
  expect marked(tab) == ["news.json"] and tab.is_focused("Load lazily")
  expect tab.is_visible(css(".file [aria-label='news.json loaded lazily'] svg"))
  for part in ["html", ".inspector", ".change-list"] {
    expect not tab.overflows_horizontally(css(part))
  }

  tab.focus("Undo news.json loaded lazily")
  tab.press("enter")
  expect marked(tab).is_empty() and tab.is_focused(css(".summary"))
}

const may_be_sooner = "Fully loaded may come sooner than this."

test "the summary says that a lazy file may make Fully loaded too late, and a preload doesn't" {
  tab = open_with(held_picture)
  load_lazily(tab, "hero.jpg")
  expect figures(tab)[1] == "Fully loaded 920 ms later 1,200 ms → 2,120 ms"
  expect tab.has_text(css(".summary"), may_be_sooner)
  tab.click("Preload")
  expect changes(tab) == ["Best case with", "hero.jpg preloaded"]
  expect not tab.has_text(css(".summary"), may_be_sooner)
}

test "whatever else changes, that's said just while a lazy file is listed" {
  tab = open_with(heavy_three)
  for label in [
    "Strike out app.js", "Explain hero.jpg", "Load lazily", "Explain news.json", "Preload",
    "Strike out hero.jpg", "Strike out /", "Load lazily", "Undo hero.jpg loaded lazily", "Preload",
    "Load lazily", "Undo all",
  ] {
    tab.click(label)
    expect tab.is_visible(may_be_sooner) == changes(tab).any(it => it.contains("loaded lazily"))
  }
}
