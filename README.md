# Page Load Waterfall

This page helps you find out why a web page loads slowly, and what would speed it up. You give it a
recording of the page's downloads, and it draws them as a waterfall. It labels each wait before a
request as late discovery, waiting for a free connection or connection setup. You can then strike out
a file, or try a fix such as a preload, and see an estimate of the load with that change.

It runs in your browser, and sends nothing anywhere. It's written in Stet, whose pages are
experimental, and it has been tried only in Chromium.

## Getting started

With Stet installed, run this in the project's folder, and open http://127.0.0.1:8080.

```sh
stet run --watch
```

The page opens on one of three made-up samples.

### Try an example

Copy this table, and paste it anywhere on the page. Its times are in milliseconds.

```
url,       asked by,          size,   start, setup, end
/,         ,                  20 kB,  0,     120,   380
app.js,    /,                 210 kB, 395,   0,     1100
chat.js,   /,                 60 kB,  400,   120,   760
shared.js, chat.js + app.js,  90 kB,  780,   0,     1250
first paint, 1160
```

1. The summary at the top says that the page is painted at 1,160 ms and fully loaded at 1,250 ms, with
   380 kB in 4 downloads.
2. Click shared.js to read why it waited. It was discovered 660 ms late, since chat.js had to arrive
   first.
3. Strike out chat.js with the button beside its name. The estimate is drawn in green behind the
   recording. The page is now painted at 1,050 ms, with 320 kB in 3 downloads, but it isn't fully loaded
   until 1,460 ms. That's because shared.js has to wait for app.js, and its details say "It stays, since
   app.js still asks for it."
4. Press the same button to put chat.js back, and strike out app.js instead. The page is painted at
   577 ms, and fully loaded at 823 ms.

### Record your own site

A browser can save a load as a HAR file. In Chrome or Chromium:

1. Open your site, press F12 and choose the Network tab.
2. Tick "Disable cache" to record a first visit, and reload the site.
3. When it has loaded, press "Export HAR", which is the downward arrow in that tab's toolbar.
4. On this page, press "Paste a table" and then "Open a file", and choose the file that you saved.

The file becomes a table, which you can edit under "Paste a table". Chromium's file doesn't give the
first paint, so that's guessed. If you know it, add a row such as `first paint, 1200`. You can also
write a table yourself. It needs the columns `url`, `start` and `end`, and the editor lists the others.

Your table is kept in this browser until you forget it, edit it or agree to replace it. An edit that
you haven't drawn yet is kept until its tab closes.

### What else you can do

- A file's details let you **preload it, preconnect to its host, shrink it or load it lazily.** These
  fixes combine with each other and with strikes, in any order, except that preloading a file and
  loading it lazily each take the other off.
- Each fix is marked on its rows and listed with the struck files, where you can **undo** it. One whose
  file or host is gone stays listed, and works again when that's put back. Opening another load clears
  them all.
- While no file is chosen, the side panel **suggests** files to strike out, and up to three preloads and
  preconnects.
- **Drag** across the chart to measure. The ends snap to the row's edges, and to the recorded or
  estimated first paint.
- **Zoom** with the buttons, a pinch, or Ctrl and the wheel. The keyboard button lists the keys.

## How far to trust it

It's **proved** that striking out a file removes exactly the downloads that nothing else asked for. It's
also proved that in an estimate, no download starts before it's discovered or exceeds its host's
connection limit, and that with nothing changed, the estimate matches the recording.

Those proofs start from what the page made of your table: which file is the page, which files asked
for which, and which block the paint. Working those out is **only tested,** and so are reading your
file, how much bandwidth a download gains, the explanations and the drawing. Where the page misreads a
load, as it can with an ordinary HAR file, every rule still holds, but the guessed paint and the files
that a strike removes can be far off.

**An estimate can point the wrong way,** since it comes from a model of a browser. That happens when a
struck script had held other files back. One real reload painted 228 ms later, where the estimate said
239 ms sooner. So use an estimate to choose what to try, and then record the load again.

The rest of this file has [the rules](#the-rules) that are proved, [what the page
assumes](#what-it-assumes) along with the limits of each assumption, its [other limits](#other-limits),
and a guide to [the code](#the-code).

## The rules

These are proved for all rows and any mix of strikes and fixes, whenever the code returns an answer.
"What it assumes" defines their terms.

**A recording says what its table's rows do.** These are the claims on `assemble` in
site/src/load.stet, which site/src/faithful.stet spells out.

1. **Each row is one download,** with its address, size, start, setup, first byte and end, and the
   paint is the table's. Those times bend in just two ways: a transfer takes at least a millisecond,
   and a finder's first byte comes by the start of what it found. Either can cut a setup short.
2. **A row's `found` time is kept,** unless it has askers and none that's earlier had begun to arrive
   by then. A row with no such time gets the guess that's described below.
3. **Each download is on the host that its row names,** or on the page's if it names none. http and
   https on one name are two hosts, and a file from the cache is on none of them. **Each host has its
   rows' limit,** or else its protocol's. A limit is higher only if the table's own times ran that
   many at once. A connection stays taken for at most 20 ms after a download's end, and only up to
   another's start.

**An estimate follows from its recording.** These are the claims on `estimate` and
`strikes_alone_decide` in site/src/timeline.stet, which lists them under these numbers.
site/src/rules.stet spells out the longer ones. `estimate` is also proved never to run forever.

4. **Striking out removes exactly the downloads that nothing else asked for.** A file that isn't
   struck out stays if it loads by itself or a remaining file asks for it, and goes otherwise. Files
   that only ask for each other go together. **Fixes never add or remove a download.**
5. **No download starts before it's discovered.** A file is *needed* as soon as any remaining file asks
   for it, and is discovered then. A preloaded one is discovered at the hint time if that's sooner, and
   a lazy one as rule 11 says. Unless a file is preloaded or has no askers, it doesn't start before the
   first byte of one that asks for it. **A preloaded file asks for nothing before it's needed.** For the
   files that it asks for, and for the paint, its first byte and its end count as no earlier than that.
6. **No host has more downloads under way than its limit.** Once a file is discovered, the browser
   holds it back for just as long as it did in the recording, even if it's now preloaded or lazy. After
   that, it waits only while its host is full.
7. **With no strikes or fixes, the estimate matches the recording** in every time of every download.
   That's no special case in the code. The same replay runs, and comes out the same.
8. **Each connection's setup is as "What it assumes" says.** It's at most the download's recorded setup
   or its host's usual one, whichever is longer, and the usual one was itself recorded.
   - A download that reused a connection on an idle host, and is now the first there, pays the usual
     setup. A preconnect lets that begin at the hint time, and no sooner.
   - The exception is a host that was already connected. There, a download that runs alone never
     pays more than it did.
9. **A transfer never gets longer, and a server takes just as long as it did.**
   - A shrunk file's transfer loses its cut.
   - Beyond any cut, a transfer gains only if what's left of it overlapped freed bandwidth in the
     recording. That's a removed download, a part that's cut off, or a lazy file's transfer before the
     recorded paint.
   - A lazy file gains nothing but its cut, and a download with no bytes keeps its transfer time. A row
     with no first byte never gains more than its cap.
10. **The first paint moves by as much as the last thing that it waits for,** which is the page's
    first byte or a remaining blocker's end. So it never comes before one of those, unless the recorded
    paint did. Even then, it's never before 0, and **never before a preloaded blocker is needed.**
    There's a paint as long as the page stays, and none without it.
11. **A lazy file never starts before the estimate's first paint.** It's discovered at that paint, or
    when it's needed if that's later. If the recorded paint came before something that it waits for,
    lazy files may wait longer, but only until all that the estimate's paint waits for has come.
    **The paint is never left waiting for a lazy file.**

Three smaller rules are proved too, in site/src/waits.stet and site/src/fixes.stet.

- **Each moment that a file waits has exactly one of the three labels,** from the load's first byte
  until its request goes out. The label goes by the times alone, so any wait between a file's discovery
  and its start is "Waiting for a free connection", even if its host had room.
- A new size is accepted just if it's read as above 0 and below the recorded one.
- Turning a fix on or off never leaves a file both lazy and preloaded.

### Where the proofs stop

That a recording is in order and fits its hosts' limits is checked each time that one is built.

These are only tested, with examples and against plain models on generated loads:

- Reading a table's text into rows, such as a blank size into no bytes, and reading a host's name and
  scheme from an address.
- Which rows an asker's name means, their copies, and that an unknown asker makes a file load by
  itself.
- Which asker is the finder, if there's a tie or none had begun to arrive in time.
- The order of rows that start together, and which file is the page after a redirect.
- How many unseen connections a host has. Rule 8 is proved for the number that was found.
- Which connections change hands, within rule 3's bound.
- That the usual setup is the median, on a host that isn't on HTTP/2 or HTTP/3.
- The line's usual rate, from which the cap and the cut are worked out.
- How much a transfer gains from freed bandwidth. Rule 9 only limits that. No gain at all would meet
  it, and for a row with a first byte, so would a transfer of 1 ms.

These are only tested too:

- Reading a HAR file, which includes a stack's asker, a preflight's, and which failed requests are kept.
- Reading a typed size, and that a paste puts its text in the editor at most once.
- Guessing which files block the paint. It's proved just that a row which ends after the paint doesn't,
  and that any other row's yes or no is believed.
- Which fixes are offered. Rule 11 is about the files that can be lazy, and would hold if none could.
- The total size, the notes, explanations and suggestions, all that's drawn, and that nothing panics.

The page tests read the bars back against the ruler. HAR files are tested with made-up entries and
three real exports from Chromium, but none from another browser. Among them are a service worker, a
wrapped `fetch`, preflights and a script that hangs. test/real_paste.mjs pastes with a real Ctrl+V.
Zooming by Ctrl and the wheel was tried only outside the tests, which can't send it.

### Beside real loads

Estimates have been compared with very few real second loads, and with none that had a preconnect.

- Without its largest picture, one small local site finished at 972 ms, and the estimate said 962.
  Without its script, it painted about 100 ms sooner, as estimated, and finished about 70 ms sooner,
  which the estimate missed.
- Without a script that had held other files back, the estimate pointed the wrong way, as told above.
- With one preload, the real load and the estimate both painted 288 ms sooner.
- Two shrinks were tried on a small local site. Each real load painted within 10 ms of what the rules
  give, and finished 46 ms sooner.
- With one lazy file, the real load took 3,053 ms, and the estimate said 3,657.

## What it assumes

The spec leaves these open, so they're this page's choices. Where one can mislead you, it's followed by
its **limit,** and by the way round that if there is one.

### Of a table's cells

- Times are rounded to whole milliseconds. With no `first byte`, a transfer begins as the request goes
  out.
- A comma in a number separates thousands where it can, unless another of the table's times has one
  that can only be a decimal mark. Sizes are judged the same way, apart from the times.
  - **Limit:** A dot is always a decimal mark, even beside decimal commas, so `2.400` is 2 ms. Take out
    the dots that separate thousands.
- The paint's row gives one time, in the start's unit unless it has its own. A `first contentful paint`
  row counts only if there's no `first paint` row.
- A file's bytes arrive evenly, from its first to its last. It has none if its size is blank, 0 or
  from the cache.
  - **Limit:** Such a download gains no bandwidth and frees none, though it may really have been large.
- Rows that start together keep their order, except that a row isn't left ahead of all its askers.
  It's moved to just after the first of them.

### Of hosts and connections

- An address is the same with or without a fragment, a user's name or a home page's slash.
- A host is an address's name, in any letter case, with its port unless that's the default. Where a
  name occurs with both http and https, the http host is named like `http://shop.example`.
- A row with no host is on the page's, and a page with none is on that of the redirect that led to it.
  For its host, an address with no scheme takes the page's, or https if the page has none.
  - **Limit:** Such a row is misplaced if the wrong download is taken for the page, or if the page's own
    address leaves out its `http:`.
- An address whose part before the first slash ends in a dot and two or more letters, with or without
  a port, is read as if it began with `//`, as a row or as an asker. So `cdn.example/a.js` has a host,
  and `v1.2/a.js`, `../a.js` and `/cdn.example/a.js` are paths.
  - **Limit:** `chart.js/dist/a.js` is put on a host called chart.js, while `localhost:3000/a.js`,
    `10.0.0.1/a.js` and a `shop.example` with no slash are taken for paths. Begin a path with `/`, and a
    host with `//`, to be sure.
- A host has 6 connections, or 100 streams if any of its rows is on HTTP/2 or HTTP/3. If its rows
  give a `limit`, it has the largest of those instead. If the recording ran more at once, that's the
  limit, and the page says so.
- A row with "cache" in its size takes no connection. It's on a host of its own, "browser cache",
  which has no limit.
- A connection can take up to **20 ms to change hands.** If a download starts that soon after another
  on its host ended, the connection counts as taken in between, so a queue isn't broken by the gap.
  Of several such connections, it takes the one that came free first, and each is taken only once.
  In an estimate, a download keeps its connection for as long after its end as it did.
  - **Limit:** Any such gap is taken for a handover, even by chance. After a longer gap, the whole wait
    is put down to the browser, and doesn't move up. So is that of a queue's last files, if a
    connection that nothing takes comes free during their handover.

### Of askers and discovery

- An asker is a whole address, a path or a short name, and a line number may follow, as in
  `app.js:12`. A whole address wins. A path or a short name with a query, as in `app.js?v=4`, means the
  rows that have that path or name and exactly that query. If no row has that query, the asker is
  unknown.
- When an asker means an address that several rows have, each of them is an asker, apart from the
  asked-for row itself. So a download stays while any copy of its asker does, and each copy is struck
  out by itself. A name that fits different addresses means the first of them, with a note.
- A file **loads by itself** if it has no askers, if it started before all of them, or if one of
  those that are joined by ` + ` names no row, as in `chat.js + parser`. The page notes the last two.
  Stray words beside a known name, as in `chat.js:12 (fetch)`, aren't another asker, and nor is the
  row's own name.
  - **Limit:** So an unknown asker keeps a file, even if it's a misspelling of a struck one. An asker's
    scheme has to match, so `cdn.example/a.js` is unknown if its row has `https://`. Correct the askers
    that the notes name.
- A file was **discovered through** one of the askers that started before it, its *finder*. That's
  the first to end of those that had begun to arrive by its `found` time. If there's no such time or
  no such asker, it's the first to end of those that had begun by its start, or else of them all. Of
  askers that end together, it's the one that's named first.
- A file can't come before its finder's first byte. An earlier `found` time is moved up to that
  byte. If the file even started before it, the byte is moved back to that start, with a note if
  that's by more than 2 ms.
- Discovery is late from the first download's first byte on. With no `found` time, a file was found when
  it started, or earlier if its host had been full until then. That's never before its finder's end, or
  if it had started by then, before its finder's first byte.
- If a file had been found but not started while its host had room, its explanation says that the
  browser held it back.

### Of the page and its paint

- The first download to start is the **page**, unless it's a redirect. It's taken for one if the next
  download is a document that's found through it, and no other file depends on it alone. A row with no
  type or extension counts as a document if a script or a style sheet is found through it.
  - **Limit:** A page that asks only for a frame is taken for a redirect, even with status 200, and the
    frame for the page. Change the frame's `type` to `data`.
  - **Limit:** A favicon on another host can make a redirect count as the page, since its referrer is
    just the site's origin. The paint is then guessed far too early. Put the page under the icon's
    `asked by`.
  - **Limit:** A redirect to the page's own address counts as a copy of the page, so it's taken to ask
    for all of the page's files. Delete its row.
- If no row says yes or no under `blocking`, the page, its redirects, its scripts, its style sheets
  and their imports **block the paint,** if they arrived by then. That guess is the same whichever copy
  of its asker a file is discovered through. Once any row says yes or no, the blank ones don't block it,
  apart from the page.
  - **Limit:** A script or style sheet that loads by itself counts as the page's, though it may have been
    async, or added by another script. A `blocking` column or a low priority corrects that.
  - **Limit:** A script that comes through a redirect isn't guessed to block the paint, though its
    redirect is. Put the page under its `asked by`, or add a `blocking` column.
- A script or style sheet whose `browser priority` is Low, VeryLow or Lowest, in any letter case, is
  never guessed to block the paint, and so nor is an import that's found through it. That's a guess too,
  since async and deferred scripts usually get those priorities. A yes under `blocking` overrules it.
- With no `first paint` row, the paint is guessed to come as the last blocker arrives.

### Of a HAR file

- Only the entries of its first page are read. A cached entry becomes a row with "cache" in its size, and
  an entry's `_priority` goes under `browser priority`.
- An entry with status 0 and all its time under `blocked` is left out if that's under **500 ms,**
  whatever its error. Otherwise it's a download with no bytes, which waits for its server from when it
  began until that time is over. It has a yes under `no response`, for which the page gives a note.
  - **Limit:** One that hung for less vanishes with no note. One that only queued for longer is taken to
    have had a connection, which can raise its host's limit, and if it's the first to start, it's taken
    for the page. Add or delete its row.
- A **redirect** is the asker of one download of its target, the one that began nearest to its end. Where
  there's a choice, that's not a preflight, one that began before it or one that another redirect led to.
  - **Limit:** It's that download's only asker. If the page asked for the same download too, it still
    goes with the redirect.
- Any other request's asker is its initiator's address, or if that has only a **stack,** a script from
  there. Of the scripts in its `callFrames` that have rows, that's the one whose first entry began last,
  or the later in the file in a tie. If none has a row, it's the top frame's script, or with none, that
  of a parent stack. With no initiator, the asker is the referrer.
  - **Limit:** A wrapper of `fetch` gets the request if it began to load after its caller, or if the
    caller is only in a parent stack. So does a late script that only called the one that asked. Correct
    the row's `asked by`.
- An entry whose `_resourceType` is `preflight` has the same asker as its request. That's the entry with
  its address, not a preflight, that began nearest to it, or the earlier in a tie, even if that entry is
  left out. With none, it goes by its own initiator. If a row of type `preflight` ran between its
  request's discovery and its going out, the request's details say that it waited for it.
  - **Limit:** Striking out a **preflight** or its request leaves the other, so strike out both. A
    request keeps its wait even without its preflight. Requests for one address are told apart by their
    times alone, so correct `asked by` if two began together.
- A **service worker's** copies of files are downloads of their own. Chromium gives them the type
  `fetch`, so they don't block the paint.
  - **Limit:** A copy stays when the page's own is struck out, and keeps what that asked for, so strike
    out both. One that's typed as a script or a style sheet blocks the paint. If one starts before the
    page, as a redirect's does, the wrong download is taken for the page. A file's details may take the
    worker's copy of the page for another file, and advise a preload that it doesn't need, as for
    site.css in site/src/recorded/worker.har. Delete the worker's rows, or record the load with "Bypass
    for network".
- A request is called blocked while another opens their shared connection. If it's let go within 20 ms of
  the opening, that wait is taken to be setup.
- Chromium reports a download's end a little late. So on HTTP/1, an entry ends by the time that the next
  with its `_connectionId` starts. An id of "0" is no connection.

### Of an estimate

- Each asker asks for a file as long after its own end as the file was found in the recording. If it
  was found before that end, its finder asks as far into its transfer again, or at its end if that's
  sooner, and any other asker asks at its end. The soonest counts. So a file can come later than it
  did, if only a slower asker is left.
  - **Limit:** The favicon keeps its delay after the page too, and counts toward Fully loaded. Where it's
    last, other strikes and fixes show "no change", so strike it out first.
- Files that could take the same connection keep their recorded order, and a browser's hold keeps its
  length, as rule 6 says.
  - **Limit:** Chromium holds pictures back until a blocking script has come, and an estimate keeps that
    wait when the script is struck out. Record the load again without the script.
  - **Limit:** A lazy file serves its hold again after the paint, even on an idle line. Set its `found`
    time to its start to leave that out.
- A blocker whose finder is a blocker too holds up the paint on that file's behalf. It goes on doing
  so just as long as some remaining blocker asks for it, whichever of them starts first.
- The time that a removed script took to run isn't known, and nor is whether the page works without it.
- A host's **usual setup** is the median of its recorded setups that are above 0, and the longer of
  the middle two if there's an even number. On HTTP/2 and HTTP/3 it's the longest, since the shorter
  ones joined a connection partway. With none recorded, it's 0.
- A host was **already connected** if its first recorded download had no setup. Its **unseen
  connections** are the most that it ever had in use beyond those that had been set up by then.
- A download is expected to take the usual setup, or none if a connection is idle. One is idle if
  the host's earlier setups and unseen connections are more than its downloads now under way, so one
  that's only changing hands counts as idle. On HTTP/2 and HTTP/3, a download is expected to wait for
  what's left of the first one's setup, or not at all if the host was already connected. On a host
  that wasn't, the first is expected to take the usual setup.
- If a download's expected setup is the same as in the recording, it keeps its recorded setup.
  Otherwise it takes the expected one. So if the download that opened a connection goes, the one
  that reused it pays.
- The line's rate at a moment is the sum of the rates of the transfers then under way, from all
  hosts. Its **usual rate** is the lowest rate such that at least half of the recording's bytes came
  at that rate or less. So idle time doesn't lower it, and a brief spike doesn't raise it.
- While the line ran at 70% or more of its usual rate, the share of it that's freed goes to the rest.
  - **Limit:** Downloads that move aren't slowed by those that they now overlap, though on a busy line
    they would be. So an estimate may exceed the line's recorded peak, by 19% on the pottery shop, and
    one with a preload or a lazy file is called a best case.
- A row with no `first byte` may have spent most of its time waiting for its server, so its gain from
  freed bandwidth has a cap, which is a guess. The cap is the time that its own bytes take at the
  line's usual rate, times the number of removed downloads whose transfer overlapped its own in the
  recording. The gain is rounded to the nearest millisecond last.

### Of a fix

- Preloads and preconnects begin at the **hint time**: the page's first byte in the estimate, or its
  end if its row gives no first byte. Without the page, they do nothing, and nor does loading a file
  lazily.
- Any file but the page and its redirects can be **preloaded**.
- Any host with a recorded setup can be **preconnected** to, apart from the page's and the browser's
  cache. One connection opens at the hint time, and takes the host's usual setup. It isn't a
  download, and doesn't count against the limit.
- The host's first download waits only for what's left of that, and never longer than it would
  have. If it starts before the page does, the preconnect doesn't help it.
- For the host's other downloads, that connection counts as one that has been set up. If the first
  download began a setup at the hint time or later, that's the same connection. Otherwise it's one
  more, from the moment that its setup is over.
- Any file with bytes can be **shrunk** to a size above 0 and below its recorded one. The size is
  read like a table's cell, and a bare number is bytes, whatever the open table's heading says.
- The saved share of the recorded transfer is cut from its end, rounded to the nearest millisecond,
  leaving at least one. With no `first byte`, the **cut** is at most the time that the saved bytes
  take at the line's usual rate, rounded likewise.
- The part that's cut off frees bandwidth like a removed download that ran for that time at the
  file's recorded rate. What's left gains like any transfer, as a file of the new size.
- A file can be **loaded lazily** unless it's the page, a redirect to it or a blocker, or the paint
  could be left waiting for it. That's so if it asks, directly or through other files, for the page,
  or for a blocker that the page doesn't ask for and whose finder isn't a blocker. Such a blocker
  holds up the paint whoever asks for it, so each would wait for the other. This goes by the recording,
  so that no later strike or fix can bring that about. The details say why a file can't be lazy.
  - **Limit:** Such a file is refused even if another would ask for that blocker in time. Take it out of
    the blocker's `asked by` to try it.
- If a table's paint is before its page's first byte, an estimate's can come before a blocker has even
  started. Lazy files then wait on, until the page and every blocker have started and are needed.
- The part of a lazy file's recorded transfer that came before the recorded or guessed paint frees
  bandwidth like a removed download. If it's shrunk too, the part that's cut off does as well, but no
  moment is freed twice, and it counts as one download in a cap.
  - **Limit:** The files that a lazy one asks for follow it, unless they're preloaded or another file
    asks sooner, but they free no bandwidth. Load the large ones lazily too.
  - **Limit:** A lazy file keeps the transfer time that it had on a busy line, so its cost may be
    overstated. Fully loaded isn't a best case then, and the summary says so. Go by the paint, or record
    the load again.
- The **suggested fixes** come from preloading each file that blocks the paint, and preconnecting to
  each of their hosts. They're the three that by themselves bring the paint forward most, if they do
  at all. In a tie, preloads come first, and then the recorded order. A large load gets fewer tries,
  which go first to the chain that the paint waited for.

## Other limits

- **A table has at most 3,000 rows.** One of 300 opens at once. With 3,000, an estimate takes up to 4
  seconds, and the suggestions make the page stutter for up to a minute.
- **With over 100 files, "Worth striking out" tries only some,** the heaviest blockers first, and doesn't
  say so. It can miss a small, slow script, so try the files in the paint's chain by hand.
- **A column that isn't understood is dropped with no note,** such as `referer` or `size_kb`. Use the
  headings that "Paste a table" lists.
- **The keyboard measures only up to the recorded paint,** from 0 or from a file's discovery.

## The code

A change has to pass both of these. The page tests and the script in test/ need Chromium.

```sh
stet prove --thorough
stet test --thorough --scripts
```

site/src has the rules, which have no vars or views, apart from the state in `study` and `viewport`
and the page in `app`. A text goes through `har`, `sheet` and `load` to become a `Recording`.
`timeline` makes an estimate, for which `replay` plays the recording again, with `fixes`, `lazy`,
`discovery`, `setup` and `bandwidth`, and `paint` places the first paint. `explain` has the words for a
wait, and `wording` has those for an estimate. `faithful`, `rules` and site/src/proofs are only for the
proofs. site/src/ui has the views. The tests share their tables through `examples`, their HAR files
through `har_files`, and their helpers through `estimates` and `ui/steps`.

It uses Stet's look, data_table, panes, code_view, gestures, uploads, icons, dialog, menus, tabs,
toasts, tooltips and shortcuts. It leaves out these, which might have fitted:

- **zoomable** enlarges a picture both ways, and here only time zooms, so the chart uses gestures.
- **data_table** draws the Numbers tab but not the waterfall, whose rows are one surface to drag on.
- **tree_view** gives an item one parent, and a file can have several askers.
