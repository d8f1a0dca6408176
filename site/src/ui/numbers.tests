import test_tabs { css }
import ./steps { figures, open_with, replace_with, small_site, times_of }

test "the numbers match the table, and can be searched and sorted" with test_tabs {
  tab = open_with(small_site)
  tab.click("Strike out app.js")
  tab.click("Numbers")
  expect tab.texts(css("tbody tr:has(button)"))[3]
    == "site.css shop 20 kB 100 ms 350 ms 0 ms 700 ms 350 ms"
  tab.type("Find a file or a host", "cdn")
  tab.click(css("th button", text: "Arrived"))
  test_tabs.wait(1s)
  expect tab.texts(css("tbody tr:has(button)")) == [
    "ad.png cdn 5.0 kB 620 ms 0 ms 0 ms 800 ms gone",
    "lib.js cdn 10 kB 500 ms 0 ms 100 ms 850 ms 1,250 ms",
  ]
  tab.click(css("tbody button", text: "lib.js"))
  tab.click("Waterfall")
  expect times_of(tab, ".selected .transfer") == [750, 850]
}

test "the numbers follow a smaller table that's opened under them" with test_tabs {
  tab = open_with(small_site)
  tab.click("Numbers")
  replace_with(tab, "url,start,end\na,0,9")
  expect tab.texts(css("tbody tr:has(button)")) == ["a this site 0 B 0 ms 0 ms 0 ms 9 ms 9 ms"]
}

test "the numbers give each file's host, and a queue with a slow handover" with test_tabs {
  tab = open_with("""
    url,asked by,found,start,end,limit
    http://shop.example/,,0,0,100
    https://shop.example/en,http://shop.example/,100,100,400,1
    app.js,/en,200,420,500
    cdn.example/a.png,/en,400,400,600
    """)
  tab.click("Numbers")
  expect tab.texts(css("tbody small"))
    == ["http://shop.example", "shop.example", "cdn.example", "shop.example"]
  tab.click(css("tbody button", text: "app.js"))
  expect tab.has_text(css(".explained"), "shop.example was at its limit of 1 connection for 220 ms")
}

test "a table with other headings and units is read, with a file from the cache" with test_tabs {
  tab = open_with("""
    Resource,Requested by,Transfer size (KiB),Start time (s),Response end (s)
    /,,2,0,0.1
    app.js,/,1024,0.1,0.6
    logo.png,/,(disk cache),0.1,0.1
    """)
  expect tab.count(css(".notes")) == 0
  expect figures(tab)[..3]
    == ["First paint (guessed) 600 ms", "Fully loaded 600 ms", "Size 1.05 MB"]
  tab.click("Numbers")
  expect tab.texts(css("tbody tr:has(button)"))[1..] == [
    "app.js this site 1.05 MB 100 ms 0 ms 0 ms 600 ms 600 ms",
    "logo.png browser cache 0 B 100 ms 0 ms 0 ms 101 ms 101 ms",
  ]
}
