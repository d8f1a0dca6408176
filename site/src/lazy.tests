import ./load { read_load }

fn obstacles(table: Str) -> List<Obstacle?> {
  recording = read_load(table).recording
  recording.downloads.map(it => obstacle(recording, it.file))
}

test "the page, its redirects and the blockers can't be lazy, even if the page doesn't block" {
  table = """
    url,asked by,start,end
    /,,0,50
    en.html,/,50,{each(200, 900)}
    site.css,en.html,100,300
    photo.jpg,en.html,100,300
    first paint,350
    """
  expect obstacles(table) == [:redirect, :page, :blocker, none]
}

test "nor can a file that leads to a blocker, which a strike could leave as its only way" {
  table = """
    url,asked by,start,end,blocking
    /,,0,100
    tags.js,/,100,200
    ads.js,/,100,500
    loader.js,tags.js,200,300
    theme.css,loader.js + ads.js,300,400,yes
    logo.png,theme.css,400,500
    """
  expect obstacles(table) == [:page, :leads_to(4), :leads_to(4), :leads_to(4), :blocker, none]
}

test "a file can be lazy if it only shares a blocker with the page or with another blocker" {
  table = """
    url,asked by,start,end,blocking
    /,,0,{each(100, 900)}
    app.js,/,100,200,yes
    chat.js,/,100,250
    lib.js,app.js + chat.js,200,300,yes
    site.css,/ + chat.js,210,300,yes
    first paint,350
    """
  expect obstacles(table) == [:page, :blocker, none, :blocker, :blocker]
}

test "a file that asks for the page can't be lazy" {
  table = """
    url,asked by,start,end
    /,,0,50
    en.html,/ + frame.html,50,200
    site.css,en.html,200,300
    frame.html,,400,500
    """
  expect obstacles(table) == [:redirect, :page, :blocker, :leads_to(1)]
}
