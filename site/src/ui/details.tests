import test_tabs { BrowserTab, css, wait }
import /site/src/har_files { har_of, hung_script, preflight, service_worker, wrapped_fetch }
import ./steps { figures, open_with, point_to, replace_with, small_site, times_of }

with test_tabs

fn files_under(tab: BrowserTab, title: Str) -> List<Text> {
  tab.texts(css("[aria-label='{title}'] button"))
}

fn heading(tab: BrowserTab) -> Text { tab.texts(css(".inspector h2"))[0] }

test "the overview has the paint's chain and the longest waits, and leads to their files" {
  tab = open_with(small_site)
  expect files_under(tab, "The first paint waited for this chain") == ["shop", "site.css"]
  expect tab.texts(css(".explained")) == [
    "Late discovery 750 ms late.js",
    "Waiting for a free connection 350 ms site.css",
    "Connection setup 100 ms lib.js",
  ]
  tab.click(css(".explained button", text: "lib.js"))
  expect files_under(tab, "Discovered through") == ["shop", "app.js"]
    and files_under(tab, "Also asked for by") == ["late.js"]
  expect tab.count(css(".connector")) == 2 and times_of(tab, ".connector:last-child")[1] == 600
  tab.click(css(".chain button", text: "app.js"))
  expect files_under(tab, "Asks for") == ["lib.js", "ad.png"]
}

test "a click on a row explains its waits" {
  tab = open_with(small_site)
  point_to(tab, 900, row: 3)
  tab.pointer_down()
  tab.pointer_up()
  expect heading(tab) == "site.css"
  expect tab.texts(css(".inspector h3"))[..3] == [
    "Keep it, and try a fix",
    "Before its request went out, at 550 ms",
    "Until it had arrived, at 700 ms",
  ]
  expect tab.texts(css(".phase")) == [
    "Late discovery 100 ms",
    "Waiting for a free connection 350 ms",
    "Waiting for the server 50 ms",
    "Downloading 20 kB 100 ms",
  ]
  expect tab.has_text(
    css(".explained"),
    "shop was at its limit of 2 connections for 350 ms, until app.js finished.",
  )
  tab.click("Measure to paint")
  expect times_of(tab, "#tracks .measured") == [200, 750]
}

test "the keys step through the files, and Escape clears one thing at a time" {
  tab = open_with(small_site)
  for key in ["k", "k", "j", "m", "escape"] { tab.press(key) }
  expect heading(tab) == "film.mp4" and tab.count(css(".measured")) == 0
  for _ in 0..8 { tab.press("j") }
  tab.press("x")
  expect tab.texts(css(".file.removed .name")) == ["late.js"]
  tab.press("escape")
  expect heading(tab) == "What held this page up"
}

test "the details say what becomes of each file in the estimate" {
  tab = open_with(small_site)
  tab.click("Explain app.js")
  tab.click("Strike out")
  expect tab.texts(css(".fate")) == ["It's struck out of the estimate."]
  tab.click("Explain ad.png")
  expect tab.texts(css(".fate"))
    == ["It's gone from the estimate, since nothing that's left asks for it."]
  tab.click("Explain lib.js")
  expect tab.texts(css(".fate")) == [
    "It stays, since late.js still asks for it. In the estimate it arrives at 1,250 ms (400 ms later).",
  ]
  tab.click("Explain site.css")
  expect tab.texts(css(".fate")) == ["In the estimate it arrives at 350 ms (350 ms sooner)."]
}

test "another table closes the details, and shows its notes" {
  tab = open_with(small_site)
  tab.click("Explain late.js")
  replace_with(tab, "url,asked by,start,end\na,b,0,9")
  expect tab.texts(css(".notes li")) == [
    "a is asked for by “b”, which isn't another file in the table, so it's taken to load by itself.",
  ]
}

test "the page fits a phone" {
  tab = open_with(small_site)
  tab.resize(360, 740)
  wait(100ms)
  tab.click("Strike out app.js")
  tab.click("Explain film.mp4")
  expect heading(tab) == "film.mp4" and not tab.overflows_horizontally(css("html"))
}

test "a request that got no response is drawn, and its note outlasts a reload" {
  tab = open_with(har_of(hung_script(3000)))
  expect times_of(tab, "[data-file='2'] .server") == [60, 3060]
  tab.reload()
  expect tab.texts(css(".notes li")) == ["tag.js got no response."]
  expect figures(tab)[0] == "First paint (guessed) 3,060 ms"
}

test "the details of a HAR file's request give its asker, its preflight, and whether it blocks" {
  tab = open_with(har_of(wrapped_fetch))
  tab.click("Explain products.json")
  expect files_under(tab, "Discovered through") == ["shop.example", "app.js"]

  replace_with(tab, har_of(preflight))
  for _ in 0..4 { tab.press("j") }
  expect tab.has_text(css(".inspector"), "It waited for its CORS preflight, which ended at 611 ms.")
  expect not tab.has_text(css(".inspector"), "fetchpriority")

  replace_with(tab, har_of(service_worker))
  tab.click("Explain site.css")
  expect tab.texts(css(".not-lazy"))
    == ["It can't be loaded lazily, since it blocks the first paint."]
}
