import ./estimates { fixed, needed, runs, setups }
import ./examples { chat_widget, heavy_three, photo_first }
import ./load { read_load }
import ./samples { Sample }

fn obstacles(table: Str) -> List<Obstacle?> {
  recording = read_load(table).recording
  recording.downloads.map(it => obstacle(recording, it.file))
}

test "the page, its redirects and the blockers can't be lazy, even if the page doesn't block" {
  table = """
    url,asked by,start,end
    /,,0,50
    en.html,/,50,{each(200, 900)}
    site.css,en.html,100,300
    photo.jpg,en.html,100,300
    first paint,350
    """
  expect obstacles(table) == [:redirect, :page, :blocker, none]
}

test "nor can a file that leads to a blocker, which a strike could leave as its only way" {
  table = """
    url,asked by,start,end,blocking
    /,,0,100
    tags.js,/,100,200
    ads.js,/,100,500
    loader.js,tags.js,200,300
    theme.css,loader.js + ads.js,300,400,yes
    logo.png,theme.css,400,500
    """
  expect obstacles(table) == [:page, :leads_to(4), :leads_to(4), :leads_to(4), :blocker, none]
}

test "a file can be lazy if it only shares a blocker with the page or with another blocker" {
  table = """
    url,asked by,start,end,blocking
    /,,0,{each(100, 900)}
    app.js,/,100,200,yes
    chat.js,/,100,250
    lib.js,app.js + chat.js,200,300,yes
    site.css,/ + chat.js,210,300,yes
    first paint,350
    """
  expect obstacles(table) == [:page, :blocker, none, :blocker, :blocker]
}

test "a file that asks for the page can't be lazy" {
  table = """
    url,asked by,start,end
    /,,0,50
    en.html,/ + frame.html,50,200
    site.css,en.html,200,300
    frame.html,,400,500
    """
  expect obstacles(table) == [:redirect, :page, :blocker, :leads_to(1)]
}

test "a lazy file leaves its connection to the blockers, and starts at the paint wherever that is" {
  photo = fixed(photo_first, [:lazy(1)])
  expect runs(photo) == ["0-200", "410-1030", "90-390", "200-300"] and photo.first_paint == 410

  sooner = fixed(photo_first, [:lazy(1)], struck: [2])
  expect runs(sooner)[1] == "220-840" and sooner.first_paint == 220
}

test "what a lazy file asks for follows it, and it sets up its connection like any other" {
  chat = fixed(chat_widget, [:lazy(2)])
  expect runs(chat)[2..] == ["550-750", "780-850"] and setups(chat)[2] == 80
  expect chat.first_paint == 550
  expect runs(fixed(chat_widget, [:lazy(2), :preconnect(1)]))[2..] == ["550-670", "700-770"]
}

test "a preloaded file that a lazy one asks for still comes early" {
  chat = fixed(chat_widget, [:lazy(2), :preload(3)])
  expect runs(chat)[2..] == ["550-670", "100-250"] and needed(chat)[3] == 700
}

test "a lazy file keeps its hold and a later need, and waits for a connection in its turn" {
  table = """
    url,asked by,found,start,end,blocking,limit
    /,,0,0,100,yes,1
    a.png,/,100,130,200,no
    b.png,/,200,200,400,no
    c.png,/,900,900,950,no
    first paint,250
    """
  expect runs(fixed(table, [:lazy(1), :lazy(2), :lazy(3)]))
    == ["0-100", "450-520", "250-450", "900-950"]
  expect runs(fixed(table, [:lazy(1)]))[1] == "400-470"
}

test "a lazy file waits for a guessed paint, and does nothing without the page" {
  table = "url,start,end\n/,0,100\na.png,50,200\nsite.css,100,400"
  expect runs(fixed(table, [:lazy(1)]))[1] == "400-550"
  expect fixed(table, [:lazy(1)], struck: [0]) == fixed(table, [], struck: [0])
}

test "a blocker that's left to a lazy file follows it, and no longer holds up the paint" {
  table = """
    url,asked by,start,end,blocking
    /,,0,100
    app.js,/,100,200,yes
    chat.js,/,100,250
    lib.js,app.js + chat.js,200,300,yes
    first paint,350
    """
  expect runs(fixed(table, [:lazy(2)])) == ["0-100", "100-200", "350-500", "200-300"]

  left = fixed(table, [:lazy(2)], struck: [1])
  expect runs(left) == ["0-100", "150-300", "300-400"] and left.first_paint == 150
}

test "after a paint that was before the page's first byte, a lazy file waits for blockers to start" {
  table = """
    url,asked by,start,first byte,end,blocking
    /,,0,200,210
    a.js,,10,10,20,no
    b.js,,10,10,900,no
    photo.jpg,,10,10,110,no
    lib.js,a.js + b.js,20,20,30,yes
    first paint,50
    """
  expect runs(fixed(table, [:lazy(3)]))[3] == "50-150"

  late = fixed(table, [:lazy(3)], struck: [1])
  expect late.first_paint == 760 and runs(late)[2..] == ["900-1000", "900-910"]
}

test "a lazy file frees the bandwidth that it had before the paint, and gains none" {
  hero = fixed(heavy_three, [:lazy(3)])
  expect runs(hero) == ["0-100", "100-600", "100-1000", "630-1730"] and hero.first_paint == 630

  both = fixed(heavy_three, [:lazy(3), :lazy(2)])
  expect runs(both) == ["0-100", "100-400", "430-1530", "430-1530"] and both.first_paint == 430
}

test "a lazy file that's shrunk is still cut, and frees no moment twice" {
  hero = fixed(heavy_three, [:lazy(3), :shrink(3, 100_000)])
  expect runs(hero) == ["0-100", "100-600", "100-1000", "630-930"]
  expect hero.first_paint == 630 and hero.finish == 1000
}

test "what a lazy file had after the recorded or guessed paint stays taken, unless it's cut off" {
  table = """
    url,asked by,size,start,first byte,end,blocking
    /,,0,0,50,100,yes
    site.css,/,0,100,100,500,yes
    news.json,/,500 kB,100,200,1200,no
    hero.jpg,/,500 kB,100,200,1200,no
    {each("first paint,500", "")}
    """
  expect runs(fixed(table, [:lazy(3)]))[2] == "100-1050"
  expect runs(fixed(table, [:lazy(3), :shrink(3, 400_000)]))[2] == "100-950"
  expect fixed(table, [:lazy(3)], struck: [3]) == fixed(table, [], struck: [3])
}

// The line runs at 1,000 bytes a ms, so a.json's cap is 10 ms for each download.
test "a lazy file counts as one download in a cap, even if it's shrunk too" {
  table = "url,size,start,end\n/,0,0,100\na.json,10 kB,100,1100\nfilm.mp4,990 kB,100,1100\nfirst paint,300"
  expect runs(fixed(table, [:lazy(2)]))[1] == "100-1090"
  expect runs(fixed(table, [:lazy(2), :shrink(2, 500_000)]))[1] == "100-1090"
  expect fixed(table, [:lazy(2)], struck: [0]) == fixed(table, [], struck: [0])
}

test "the pottery shop paints sooner with its video lazy, and finishes later" {
  video = fixed(Sample.shop.text, [:lazy(3)])
  expect video.first_paint == 1437 and video.finish == 3660
}
