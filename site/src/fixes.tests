// Preloads, preconnects and shrinks. lazy.tests has the lazy files.
import ./estimates { fixed, needed, runs, setups }
import ./examples { heavy_pair, late_font, script_chain, three_hosts }
import ./load { read_load }

test "a preloaded file comes early, and asks for nothing until it's needed" {
  one = fixed(script_chain, [:preload(2)])
  expect runs(one) == ["0-100", "100-400", "100-290", "430-510"]
  expect needed(one) == [0, 100, 410, 430] and one.first_paint == 560

  both = fixed(script_chain, [:preload(2), :preload(3)])
  expect runs(both) == ["0-100", "100-400", "100-290", "100-180"]
  expect needed(both) == [0, 100, 410, 430] and both.first_paint == 480 and both.finish == 400
  expect fixed(script_chain, [:preload(3)]).first_paint == 670
}

test "a preloaded file goes if nothing that's left asks for it" {
  left = fixed(script_chain, [:preload(2)], struck: [1])
  expect runs(left) == ["0-100"] and left.first_paint == 150
}

test "a preload can take the connection that a blocker had" {
  crowded = fixed(late_font, [:preload(2)])
  expect runs(crowded) == ["0-200", "200-420", "60-210"] and crowded.first_paint == 440
}

test "the page and its redirects can't be preloaded, and the hint time is the page's" {
  table = """
    url,asked by,start,first byte,end
    /,,0,40,50
    en.html,/,50,120,200
    site.css,en.html,200,250,300
    """
  recording = read_load(table).recording
  expect [0, 1, 2, 3].map(id => Fix.preload(FileId(id)).suits(recording))
    == [false, false, true, false]
  expect runs(fixed(table, [:preload(2)]))[2] == "120-220"
}

test "a preloaded file keeps its hold, and a sooner discovery" {
  table = """
    url,asked by,found,start,end
    /,,0,0,100
    a.css,/,40,40,90
    b.png,a.css,200,230,300
    """
  expect runs(fixed(table, [:preload(1), :preload(2)])) == ["0-100", "40-90", "130-200"]
}

test "a file that loads by itself is preloaded only while there's a page" {
  table = "url,start,end\n/,0,100\na.js,300,400"
  expect runs(fixed(table, [:preload(1)])) == ["0-100", "100-200"]
  expect fixed(table, [:preload(1)]).first_paint == 300
  expect runs(fixed(table, [:preload(1)], struck: [0])) == ["300-400"]
}

test "a preloaded file that's read as it comes in asks as far past its need, or at its end" {
  table = """
    url,asked by,start,first byte,end
    /,,0,50,100
    feed.json,/,200,210,500
    a.png,feed.json,240,250,260
    b.png,feed.json,450,460,470
    """
  expect runs(fixed(table, [:preload(1)])) == ["0-100", "50-350", "230-250", "350-370"]
}

test "a paint that was before the page's first byte still waits for a preloaded blocker's need" {
  table = """
    url,asked by,start,first byte,end,blocking
    /,,0,200,210
    a.js,,10,10,20,no
    b.js,,10,10,900,no
    lib.js,a.js + b.js,20,20,30,yes
    first paint,50
    """
  expect fixed(table, [:preload(3)], struck: [1]).first_paint == 900
}

test "a host's first download waits only for what's left of a preconnect" {
  cdn = fixed(three_hosts, [:preconnect(1)])
  expect setups(cdn) == [50, 40, 0, 120, 0]
  expect runs(cdn) == ["0-150", "160-340", "200-440", "440-640", "670-740"] and cdn.finish == 740

  api = fixed(three_hosts, [:preconnect(2)])
  expect setups(api) == [50, 100, 60, 0, 0] and runs(api)[3..] == ["500-580", "610-680"]
}

test "a preconnect opens just one connection" {
  one = fixed(three_hosts.replace(",h2", "").replace("200,60", "200,100"), [:preconnect(1)])
  expect setups(one)[1..3] == [40, 100] and runs(one)[1..3] == ["160-340", "200-500"]
}

test "only a host with a recorded setup can be preconnected to, and not the page's or the cache" {
  recording = read_load("""
    url,start,setup,end,size
    //shop/,0,50,100
    //cdn/a.js,100,50,200
    //open/b.js,100,0,200
    //cdn/c.js,100,5,200,(disk cache)
    """).recording
  expect [0, 1, 2, 3, 4].filter(id => Fix.preconnect(HostId(id)).suits(recording)) == [1]
}

test "a preconnect never makes the first download wait longer, and does nothing without the page" {
  table = """
    url,start,setup,end
    //shop/,0,0,100
    //cdn/a.js,{each(60, 110)},30,300
    //cdn/b.js,200,90,400
    //font/c.woff2,500,80,600
    """
  both: List<Fix> = [:preconnect(1), :preconnect(2)]
  expect setups(fixed(table, both))[1] == 30 and setups(fixed(table, both))[3] == 0
  expect fixed(table, both, struck: [0]) == fixed(table, [], struck: [0])
}

test "a preconnected connection that the first download didn't need is idle once it's set up" {
  (start, setup) = each((179, 80), (180, 0))
  first = each("100,0", "50,80")
  table = "url,start,setup,end\n//shop/,0,0,100\n//cdn/a.js,{first},400\n//cdn/b.js,{start},80,400"
  expect setups(fixed(table, [:preconnect(1)]))[2] == setup
}

test "a preloaded file on a preconnected host waits out the whole setup" {
  expect setups(fixed(three_hosts, [:preload(4), :preconnect(2)]))[3..] == [0, 120]
}

test "a shrunk file ends sooner, and the part that's cut off frees its bandwidth" {
  hero = Fix.shrink(1, 200_000)
  expect runs(fixed(heavy_pair, [hero])) == ["0-100", "100-600", "100-900"]
  expect fixed(heavy_pair, [hero]).bytes == 710_000
  expect runs(fixed(heavy_pair, [hero, :shrink(2, 400_000)])) == ["0-100", "100-600", "100-800"]
  expect runs(fixed(heavy_pair, [hero], struck: [2])) == ["0-100", "100-400"]
}

test "a shrunk file that's struck out frees its bandwidth only once" {
  expect fixed(heavy_pair, [:shrink(1, 200_000)], struck: [1]) == fixed(heavy_pair, [], struck: [1])
}

test "with no first byte, a cut is at most the time that the saved bytes take on the line" {
  table = "url,asked by,size,start,end\n/,,100 kB,0,100\nslow.json,/,10 kB,100,1100"
  expect runs(fixed(table, [:shrink(1, 5000)]))[1] == "100-1095"
}

test "a cut is rounded to the nearest millisecond, and leaves one" {
  (bytes, end) = each((951, 10), (950, 9), (851, 9), (850, 8), (1, 1))
  expect fixed("url,size,start,first byte,end\n/,1000,0,0,10", [:shrink(0, bytes)]).finish == end
}

test "the largest file and the longest transfer can be shrunk" {
  table = "url,size,start,first byte,end\n/,100000 MB,0,0,86400 s"
  expect fixed(table, [:shrink(0, 1)]).finish == 1
}

// The line runs at 1,000 bytes a ms. a.json loses 10 ms, and its 10 kB take 10 more.
test "what's left of a row with no first byte has the cap of its new size" {
  table = "url,size,start,end\n/,0,0,100\na.json,20 kB,100,1100\nfilm.mp4,980 kB,100,1100"
  expect runs(fixed(table, [:shrink(1, 10_000)], struck: [2]))[1] == "100-1080"
}

test "shrinking a page with no first byte brings the hint time forward" {
  table = "url,asked by,size,start,end\n/,,100 kB,0,100\na.js,/,,300,400"
  expect runs(fixed(table, [:shrink(0, 40_000), :preload(1)])) == ["0-40", "40-140"]
}

test "a new size is read as a table's is, and has to be above 0 and below the recorded one" {
  recording = read_load(heavy_pair).recording
  expect read_shrink(recording, 1, each("200 kB", " 0.2MB ", "200,000")) == :shrink(1, 200_000)
  expect read_shrink(recording, 1, "499999") == :shrink(1, 499_999)
  expect read_shrink(recording, 1, each("0", "0.4", "(disk cache)")) fails Refusal.empty
  expect read_shrink(recording, 1, each("500 kB", "2 MB")) fails Refusal.no_smaller
  expect read_shrink(recording, 1, each("small", "", "-5", "50%")) fails Refusal.not_a_size
}
