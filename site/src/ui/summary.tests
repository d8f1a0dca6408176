import test_tabs { css }
import /site/src/examples { held_picture, library_twice }
import /site/src/har_files { Fetch, deferred_script, har_of }
import ./steps { figures, open_with, replace_with, small_site, times_of }

with test_tabs

const as_recorded: List<Text> = [
  "First paint 750 ms",
  "Fully loaded 1,000 ms",
  "Size 605 kB",
  "Downloads 7",
]

// site.css takes app.js's connection at once, and lib.js has to wait for late.js to ask for it.
// app.js had a third of the line for 300 ms, so film.mp4 gains 100.
test "striking out a file draws the estimate, and putting it back takes that away" {
  tab = open_with(small_site)
  expect figures(tab) == as_recorded

  tab.click("Strike out app.js")
  expect figures(tab) == [
    "First paint 350 ms sooner 750 ms → 400 ms",
    "Fully loaded 250 ms later 1,000 ms → 1,250 ms",
    "Size 155 kB less 605 kB → 450 kB",
    "Downloads 2 fewer 7 → 5",
  ]
  expect tab.texts(css(".file.removed .name")) == ["app.js", "ad.png"]
  expect tab.count(css(".track .estimated")) == 5
  expect times_of(tab, "[data-file='1'] .estimated") == [100, 500]
  expect times_of(tab, "[data-file='3'] .estimated") == [200, 350]
  expect times_of(tab, "[data-file='4'] .estimated") == [1000, 1250]
  expect times_of(tab, "[data-file='4'] .transfer") == [750, 850]
  expect times_of(tab, "#tracks .estimated-paint")[0] == 400

  tab.click("Put back app.js")
  expect figures(tab) == as_recorded
    and tab.count(css(".estimated, .estimated-paint, .removed")) == 0
}

test "README.md's example has the figures that it says" {
  tab = open_with("""
    url,       asked by,          size,   start, setup, end
    /,         ,                  20 kB,  0,     120,   380
    app.js,    /,                 210 kB, 395,   0,     1100
    chat.js,   /,                 60 kB,  400,   120,   760
    shared.js, chat.js + app.js,  90 kB,  780,   0,     1250
    first paint, 1160
    """)
  expect figures(tab)
    == ["First paint 1,160 ms", "Fully loaded 1,250 ms", "Size 380 kB", "Downloads 4"]
  tab.click("Explain shared.js")
  expect tab.texts(css(".explained")) == [
    "Late discovery 660 ms chat.js had to arrive first, at 760 ms, and seems to have asked for it 20 ms later. If it matters, preload it from the page, so that it needn't wait for chat.js.",
  ]

  tab.click("Strike out chat.js")
  expect figures(tab) == [
    "First paint 110 ms sooner 1,160 ms → 1,050 ms",
    "Fully loaded 210 ms later 1,250 ms → 1,460 ms",
    "Size 60 kB less 380 kB → 320 kB",
    "Downloads 1 fewer 4 → 3",
  ]
  expect tab.has_text(css(".fate"), "It stays, since app.js still asks for it.")

  tab.click("Put back chat.js")
  tab.click("Strike out app.js")
  expect figures(tab)[..2] == [
    "First paint 583 ms sooner 1,160 ms → 577 ms",
    "Fully loaded 427 ms sooner 1,250 ms → 823 ms",
  ]
}

test "a shared file goes once all of its askers have" {
  tab = open_with(small_site)
  tab.click("Strike out late.js")
  expect tab.texts(css(".file.removed .name")) == ["late.js"]
  tab.click("Strike out app.js")
  expect tab.texts(css(".file.removed .name")) == ["app.js", "lib.js", "ad.png", "late.js"]
  tab.click("Put all back")
  expect figures(tab) == as_recorded
}

test "one copy of an asker is enough to keep what it asks for" {
  tab = open_with(library_twice)
  tab.click("Strike out chat.js")
  expect tab.texts(css(".file.removed .name")) == ["chat.js", "lib.js"]
  expect figures(tab)[2] == "Downloads 2 fewer 6 → 4"
  expect times_of(tab, "[data-file='5'] .estimated") == [710, 800]
}

test "striking out the page leaves nothing, and a second press undoes that" {
  tab = open_with(small_site)
  tab.click("Strike out shop")
  expect figures(tab)[0] == "First paint no page 750 ms → never"
    and tab.count(css(".file.removed")) == 7
  tab.click("Strike out shop")
  expect figures(tab) == as_recorded
}

test "the strip draws the estimate on the recording's scale" {
  tab = open_with("url,size,start,first byte,end\na,13 kB,0,260,520\nb,40 kB,0,900,1000")
  tab.click("Strike out b")
  expect tab.attribute(css("#strip .estimated"), "points") == "25,100 25,87.5 50,87.5 50,100"
  expect figures(tab)[0] == "First paint (guessed) no change 520 ms → 520 ms"
}

test "what's struck out doesn't carry over to another load" {
  tab = open_with(small_site)
  tab.click("Strike out late.js")
  replace_with(tab, "url,start,end\na,0,10")
  expect figures(tab)[2] == "Downloads 1"
}

test "a HAR file's guessed paint doesn't wait for a deferred script, even after a reload" {
  tab = open_with(har_of(deferred_script))
  expect figures(tab)[0] == "First paint (guessed) 800 ms"
  tab.reload()
  expect figures(tab)[0] == "First paint (guessed) 800 ms"
  tab.click("Strike out app.js")
  expect figures(tab)[0] == "First paint (guessed) no change 800 ms → 800 ms"
  tab.click("Put back app.js")
  tab.click("Strike out ab.js")
  expect figures(tab)[0] == "First paint (guessed) 300 ms sooner 800 ms → 500 ms"

  replace_with(tab, har_of(deferred_script.map(it => Fetch { ..it, priority: none })))
  expect figures(tab)[0] == "First paint (guessed) 2,900 ms"
}

test "a table with no askers has its paint guessed from its style sheet" {
  tab = open_with("url,start,end\n/,0,100\nsite.css,100,900\napp.js,100,600\nhero.jpg,100,1500")
  expect figures(tab)[0] == "First paint (guessed) 900 ms"
  tab.click("Strike out site.css")
  expect figures(tab)[0] == "First paint (guessed) 300 ms sooner 900 ms → 600 ms"
}

test "a file with an unknown asker and no size is left as it was" {
  tab = open_with("""
    url,asked by,size,start,first byte,end
    /,,10 kB,0,50,100
    chat.js,/,1 MB,100,150,1150
    menu.json,chat.js + parser,,200,250,1100
    """)
  tab.click("Strike out chat.js")
  expect tab.texts(css(".file.removed .name")) == ["chat.js"]
  expect times_of(tab, "[data-file='2'] .estimated") == [200, 1100]
  expect tab.has_text(css(".notes li"), "so it's taken to load by itself.")
}

test "a load with no sizes has no Size figure, and its files aren't said to be 0 B" {
  tab = open_with(held_picture)
  tab.click("Explain hero.jpg")
  tab.click("Strike out app.js")
  expect figures(tab) == [
    "First paint 900 ms sooner 1,020 ms → 120 ms",
    "Fully loaded no change 1,200 ms → 1,200 ms",
    "Downloads 1 fewer 3 → 2",
  ]
  expect tab.texts(css(".phase")).last() == "Downloading 200 ms"
  expect not tab.has_text(css(".summary"), "0 B") and not tab.has_text(css(".inspector"), "0 B")
}

test "a size is given just where there are bytes, even if the estimate has none left" {
  (page, script, has_size, phase) = each(
    ("0", "(disk cache)", false, "Downloading 50 ms"),
    ("9 kB", "", true, "Downloading 50 ms"),
    ("", "1", true, "Downloading 1 B 50 ms"),
  )
  tab = open_with("url,size,start,end\n/,{page},0,100\napp.js,{script},100,150")
  for label in ["Explain app.js", "Strike out app.js"] {
    tab.click(label)
    expect figures(tab).any(it => it.starts_with("Size")) == has_size
    expect tab.texts(css(".phase")).last() == phase
  }
}
