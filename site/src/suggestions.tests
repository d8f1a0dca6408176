import ./load { read_load }
import ./samples { Sample }
import ./wording

test "blockers are tried first, and then the files that bring in the most bytes" {
  load = read_load("""
    url,asked by,start,end,size,blocking
    /,,0,1,900
    photo,/,1,2,50
    loader,/,1,2,1
    style,/,1,2,1,yes
    film,loader,2,3,80
    """)
  expect candidate_strikes(load.recording) == [3, 2, 4, 1]
}

test "the best are three for the paint, and then two others for the whole load" {
  gains = [(10, 0), (40, 900), (20, 5), (30, 0), (0, 70), (0, 60), (-5, 80), (0, 0)]
  tried = List.filled_by(gains.size, file => Suggestion {
    change: :strike(file),
    paint_gain: gains[file].0,
    finish_gain: gains[file].1,
  })

  expect best_strikes(tried).map(it => it.change)
    == [1, 3, 2, 6, 4].map(id => Change.strike(FileId(id)))
  expect best_strikes(tried[7..]).is_empty()
}

fn suggested_for(sample: Sample) -> List<Text> {
  load = read_load(sample.text)
  best_fixes(candidate_fixes(load.recording).map(fix => try_alone(load, :fix(fix)))).map(it => {
    :fix(fix) = it.change else panic("only fixes were tried")
    "{wording.fix_name(load.recording, fix)} {it.paint_gain}"
  })
}

test "the samples' fixes are the ones that bring the paint forward most" {
  expect suggested_for(:app) == [
    "Preload session.json 311",
    "Preload dashboard.js 249",
    "Preconnect to api.tally.example 160",
  ]
  expect suggested_for(:shop) == ["Preload grid.css 1081", "Preload theme.css 6"]
}

test "in a tie, preloads come first, and then the recorded order" {
  gains: List<(Fix, Int)> = [
    (:preconnect(2), 9), (:preconnect(1), 9), (:preload(7), 9), (:preload(3), 9), (:preload(1), 0),
    (:preload(2), -5),
  ]
  tried =
    gains.map(((fix, paint_gain)) => Suggestion { change: :fix(fix), paint_gain, finish_gain: 50 })
  expect best_fixes(tried).map(it => it.change)
    == [:fix(:preload(3)), :fix(:preload(7)), :fix(:preconnect(1))]
  expect best_fixes(tried[4..]).is_empty()
}

test "fixes are tried for the blockers and their hosts, and first for the paint's chain" {
  table = """
    url,asked by,start,setup,end,blocking
    //shop/,,0,50,100,yes
    //cdn/a.js,shop,100,50,200,yes
    //cdn/b.css,shop,100,50,400,yes
    //ads/c.js,shop,100,50,900
    //api/d.json,a.js,200,50,500,yes
    """
  likeliest: List<Fix> = [:preload(4), :preconnect(3), :preload(1), :preconnect(1)]
  expect candidate_fixes(read_load(table).recording) == likeliest + [:preload(2)]

  large =
    candidate_fixes(read_load(table + "\n//cdn/e.css,shop,300,0,450,yes".repeat(400)).recording)
  expect large.size == 8 and large[..4] == likeliest
}
