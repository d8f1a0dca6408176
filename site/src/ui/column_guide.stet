// What a table may have in it.

pub const example_table = """
  url,       asked by,          size,   start, setup, end
  /,         ,                  20 kB,  0,     120,   380
  site.css,  /,                 45 kB,  390,   0,     620
  app.js,    /,                 210 kB, 395,   120,   1100
  chat.js,   /,                 60 kB,  400,   120,   760
  shared.js, chat.js + app.js,  90 kB,  780,   0,     1250
  first paint, 1160
  """

const columns: List<(Text, Text)> = [
  (
    "url, start, end",
    "The only ones that you need. Times are in ms from the start of the load, unless they say s. A duration can stand in for the end.",
  ),
  (
    "asked by",
    "The file that asked for this one. Join several with a plus, as in a.js + b.js. If one of them isn't in the table, the file loads by itself.",
  ),
  ("size", "In bytes, kB or MB."),
  ("setup", "How long the connection took to open, after the start."),
  ("found, first byte", "When the file was discovered, and when it began to arrive."),
  (
    "blocking, type",
    "Yes for a file that holds up the first paint, and script, style, image and so on.",
  ),
  (
    "browser priority",
    "From a HAR file. A script or style sheet that's Low, VeryLow or Lowest isn't guessed to block the paint.",
  ),
  (
    "no response",
    "From a HAR file. Yes for a request that hung and then failed, which gets a note.",
  ),
  (
    "protocol, limit",
    "A host has 6 connections, or 100 streams on h2 and h3, unless you give its limit.",
  ),
]

pub view ColumnGuide() {
  <dl class="column-guide">
    for (names, meaning) in columns key names {
      <dt>{names}</dt>
      <dd>{meaning}</dd>
    }
    <dt>"first paint, 1200"</dt>
    <dd>"Not a column, but a row of its own. Without it, the paint is guessed."</dd>
  </dl>
}
