import ./load { read_load }

// The line runs at 1,000 bytes a ms, and then at 800 and 600, with a brief spike to 5,000 at the
// end.
const stages = """
  url,start,end,size
  a,0,1000,1000 kB
  b,1000,1100,40 kB
  c,1000,1100,40 kB
  d,1100,1200,30 kB
  e,1100,1200,30 kB
  f,1200,1210,50 kB
  """

test "the line is busy near its usual rate, which a spike doesn't move" {
  recording = read_load(stages).recording
  expect usual_rate(flows(recording.files, recording.downloads)) == 1000.0
  expect time_freed(recording, [0, 1, 3, 5])[1] == 50
  expect time_freed(recording, [0, 1, 3, 5])[3] == 0
}
