# Reviews

## 2027-01-08, at 17960ff

Four bugs, each seen in Chromium. None breaks a proved rule, and none is in Load lazily itself.

**Tried.** Real DevTools exports of seven small local sites, with redirects, a frame, modules, a worker
and a cross-site fetch. The ticket's six cases, its labels and a phone's screen. Real pastes, keys, a
drag and Ctrl with the wheel. Two tabs, and files that are empty, cut short, in UTF-16, with a byte
order mark or of 53 MB. The largest sizes and times, and 3,000 rows as a queue, a chain and copies.
On 5,000 drawn tables with strikes and all four fixes, nothing panicked, the right files went, none
started too soon or over its host's limit, and with no changes the estimate was the recording.

### 1. A favicon on another host makes a redirect count as the page

The site redirects `/` to `/en/`, whose icon is on a CDN. Chromium gives an icon no initiator, and
sends another host only the site's origin as the referrer. Paste this, which has a real export's shape:

    {"log":{"entries":[
    {"startedDateTime":"2027-01-08T10:00:00.000Z","timings":{"wait":50},"_resourceType":"document",
     "request":{"url":"http://shop.example/"},"response":{"status":302,"redirectURL":"/en/"}},
    {"startedDateTime":"2027-01-08T10:00:00.050Z","timings":{"wait":100},"_resourceType":"document",
     "request":{"url":"http://shop.example/en/"}},
    {"startedDateTime":"2027-01-08T10:00:00.150Z","timings":{"wait":900},"_resourceType":"script",
     "request":{"url":"http://shop.example/app.js"},"_initiator":{"url":"http://shop.example/en/"}},
    {"startedDateTime":"2027-01-08T10:00:01.060Z","timings":{"wait":50},"_initiator":{"type":"other"},
     "request":{"url":"http://cdn.example/icon.png",
      "headers":[{"name":"Referer","value":"http://shop.example/"}]}}]}}

**Right:** `/en/` is the page, app.js blocks the paint, and that's guessed at 1,050 ms, as it is without
the last entry. The file says that `/` is a 302, which can't paint or ask for an icon.

**Seen:** the paint is guessed at 50 ms, before the page has begun to arrive, with no note. Only the
redirect blocks it, striking out app.js gives "no change", and the page itself can be loaded lazily. The
real export gave 55 ms where Chromium painted at 1,080, and suggested striking out only the icon. With
a real export's `_` fields taken out, a script on a CDN also made the redirect count as the page.

### 2. A script that comes through a redirect doesn't block the paint

The page has `<script src="http://cdn.example/lib">`, which redirects to its current version:

    {"log":{"entries":[
    {"startedDateTime":"2027-01-08T10:00:00.000Z","timings":{"wait":50},"_resourceType":"document",
     "request":{"url":"http://shop.example/"}},
    {"startedDateTime":"2027-01-08T10:00:00.060Z","timings":{"wait":60},"_resourceType":"script",
     "request":{"url":"http://cdn.example/lib"},"_initiator":{"url":"http://shop.example/"},
     "response":{"status":302,"redirectURL":"/v2/lib.js"},"_priority":"High"},
    {"startedDateTime":"2027-01-08T10:00:00.120Z","timings":{"wait":900},"_resourceType":"script",
     "request":{"url":"http://cdn.example/v2/lib.js"},"_initiator":{"url":"http://shop.example/"},
     "_priority":"High"}]}}

**Right:** lib.js blocks the paint, which is guessed at 1,020 ms. README.md says that the page's scripts
block it unless their priority is low.

**Seen:** the redirect blocks the paint and the script doesn't. The paint is guessed at 120 ms, with no
note. Striking out lib.js gives "no change", and it's offered Load lazily. The real export gave 219 ms
where Chromium painted at 1,064, and said that the paint had waited for a style sheet.

### 3. A table with a mistake is pasted twice, and its error doesn't show

With no table of your own yet, copy these lines, with their last line break, and press Ctrl+V on the page:

    /,,0,100
    app.js,/,100,200

**Right:** the editor opens with those two lines, and says that the header is missing. It does just that
when there's a table to replace.

**Seen:** it opens with all four lines of two copies, and no message. Type the header
`url,asked by,start,end` above them and draw: there are 4 downloads, with no note. Each refused
table that I pasted this way was doubled. One that has a header but no last line break gets a false error
where the copies join, "This row has more cells than the header". The page tests' `paste` doesn't show
this, so use a real one.

### 4. Striking out a script leaves its request's CORS preflight

app.js fetches from another host with a header of its own, so the browser sends an OPTIONS request first:

    {"log":{"entries":[
    {"startedDateTime":"2027-01-08T10:00:00.000Z","timings":{"wait":50},
     "request":{"url":"http://shop.example/"}},
    {"startedDateTime":"2027-01-08T10:00:00.060Z","timings":{"wait":240},
     "request":{"url":"http://shop.example/app.js"},"_initiator":{"url":"http://shop.example/"}},
    {"startedDateTime":"2027-01-08T10:00:00.310Z","timings":{"blocked":301,"wait":300},
     "request":{"url":"http://api.example/cart"},"_initiator":{"url":"http://shop.example/app.js"}},
    {"startedDateTime":"2027-01-08T10:00:00.311Z","timings":{"wait":300},"_resourceType":"preflight",
     "request":{"method":"OPTIONS","url":"http://api.example/cart"},
     "_initiator":{"type":"preflight","url":"http://api.example/cart"}}]}}

**Right:** without app.js, only the page is left, and it's fully loaded at 50 ms. The file says that the
preflight is for that fetch, and SPEC.md says that the downloads which nothing else asked for go.

**Seen:** the preflight stays, and the load ends at 611 ms. There's a note that cart "started before any
file that asked for it". The fetch's 301 ms wait for its preflight is explained as the browser holding it
back, with the advice to raise its fetchpriority. The real export did the same.

### For the owner to decide

These follow README.md, but could mislead.

1. **Should the files that follow a lazy one free their bandwidth?** Here, with loader.js lazy, video.mp4
   moves to after the paint, yet the "best case" for the paint is "no change". With video.mp4 lazy
   instead, it's 750 ms sooner. Widgets and players are often loaded like this.

       url,asked by,size,start,first byte,end,blocking
       /,,10 kB,0,50,100,yes
       loader.js,/,1 kB,100,110,120,no
       app.js,/,300 kB,100,200,1200,yes
       video.mp4,loader.js,900 kB,130,200,1200,no
       first paint,1230

2. **Should a lazy file serve its browser hold again after the paint?** Here hero.jpg was held until app.js
   had come. Made lazy, it's "put off until the first paint, at 1,020 ms", but starts at 1,920 on an idle
   line. The "best case" is 920 ms later, where 20 ms is likelier, and the details don't say why.

       url,asked by,found,start,end,blocking
       /,,0,0,100,yes
       app.js,/,100,100,1000,yes
       hero.jpg,/,100,1000,1200,no
       first paint,1020

3. **Should Load lazily be refused for a file whose blocker another blocker asks for too?** The ticket
   offers it for files that don't block the paint. Here chat.js is refused, though app.js fetches lib.js.

       url,asked by,start,end,blocking
       /,,0,100,yes
       chat.js,/,100,150,no
       app.js,/,100,200,yes
       lib.js,chat.js + app.js,210,400,yes

4. **Should a HAR redirect count as a copy of the page?** When a page sets a cookie and redirects to its own
   address, the redirect is taken to ask for all of the page's files. In a real export, their waits were
   explained from the redirect's end, and striking out the page removed none of them.
5. **Should a column that isn't understood get a note?** Under the header `url,referer,size_kb,start,end`,
   the askers and sizes are dropped without one, so striking out a script leaves what it asked for.

## 2027-01-08, a second review, at 144948b

Four more bugs, each seen in Chromium. None breaks a proved rule. The code hasn't changed since the
review above, so its bugs still stand.

**Tried.** Real DevTools exports with requests that fail or time out, a wrapped `fetch`, a service
worker, a warm cache, throttling, HTTP/2, a lone frame and odd addresses. Suggestions and scrolled rows
on loads of 100 to 300 files. Sorting the Numbers tab, and changing the load under it. Markdown, tabs,
German numbers and Resource Timing's columns. Declining and accepting a replacement, and forgetting a
table in another tab. About 1,200 random clicks, keys, drags, pastes and resizes, with no panic. One
preload was compared with a real second load, and both painted 288 ms sooner.

### 1. A request that hangs and then fails is left out, with no note

A third party's script blocks the page. Its server takes the request, says nothing for 3 seconds and
hangs up. Chromium exports all of that time as `blocked`:

    {"log":{"entries":[
    {"startedDateTime":"2027-01-08T10:00:00.000Z","timings":{"wait":50},"_resourceType":"document",
     "request":{"url":"http://shop.example/"}},
    {"startedDateTime":"2027-01-08T10:00:00.060Z","timings":{"wait":140},"_resourceType":"stylesheet",
     "request":{"url":"http://shop.example/site.css"},"_initiator":{"url":"http://shop.example/"}},
    {"startedDateTime":"2027-01-08T10:00:00.060Z","time":3000,"_resourceType":"script","_priority":"High",
     "timings":{"blocked":3000,"dns":-1,"connect":-1,"send":0,"wait":0,"receive":0,"_blocked_queueing":3},
     "request":{"url":"http://tags.example/tag.js"},"_initiator":{"url":"http://shop.example/"},
     "response":{"status":0,"_error":"net::ERR_EMPTY_RESPONSE"}}]}}

**Right:** tag.js has a row that ends at 3,060 ms, and the paint is guessed there. At the least, a note
says that it was left out. README.md leaves out only requests that were "canceled unsent". This one
was sent, wasn't canceled, and is the whole reason that the page is slow.

**Seen:** there are two downloads, and the page is painted and fully loaded at 200 ms. The real export
gave 216 ms where Chromium painted at 3,120, and blamed site.css. In another, six fetches held all of a
host's connections until they timed out. They vanished too, and a seventh's wait was explained as "For
1,500 ms the host had room", with the advice to raise its fetchpriority.

### 2. A script that wraps `fetch` is taken to ask for every other script's requests

monitor.js wraps `window.fetch`, as error and performance monitors do, and app.js fetches products.json:

    {"log":{"entries":[
    {"startedDateTime":"2027-01-08T10:00:00.000Z","timings":{"wait":50},
     "request":{"url":"http://shop.example/"}},
    {"startedDateTime":"2027-01-08T10:00:00.060Z","timings":{"wait":140},
     "request":{"url":"http://shop.example/monitor.js"},"_initiator":{"url":"http://shop.example/"}},
    {"startedDateTime":"2027-01-08T10:00:00.060Z","timings":{"wait":200},
     "request":{"url":"http://shop.example/app.js"},"_initiator":{"url":"http://shop.example/"}},
    {"startedDateTime":"2027-01-08T10:00:00.270Z","timings":{"wait":830},
     "request":{"url":"http://shop.example/products.json"},"_initiator":{"type":"script","stack":
      {"callFrames":[{"functionName":"window.fetch","url":"http://shop.example/monitor.js"},
       {"functionName":"","url":"http://shop.example/app.js"}]}}}]}}

**Right:** striking out monitor.js leaves products.json, and the load still ends at 1,100 ms. The file
shows that app.js asked for it, and SPEC.md removes only what nothing else asked for. A real load
without monitor.js still fetched it. Striking out app.js should remove it.

**Seen:** both are the wrong way round, with no note. Striking out monitor.js removes products.json, and
the load ends "840 ms sooner". Striking out app.js leaves it, and the load's end has "no change". The real
export lost and kept the same files.

### 3. On a site with a service worker, no script or style sheet blocks the paint

The worker only passes requests on, with `onfetch = e => e.respondWith(fetch(e.request))`. On a second
visit, the export has the page, and also the worker's own fetch of it:

    {"log":{"entries":[
    {"startedDateTime":"2027-01-08T10:00:00.000Z","timings":{"wait":55,"receive":5},
     "_resourceType":"document","request":{"url":"https://shop.example/"},
     "response":{"_fetchedViaServiceWorker":true}},
    {"startedDateTime":"2027-01-08T10:00:00.002Z","timings":{"wait":50},"_resourceType":"fetch",
     "request":{"url":"https://shop.example/"},"_initiator":{"url":"https://shop.example/sw.js"}},
    {"startedDateTime":"2027-01-08T10:00:00.070Z","timings":{"wait":1000},"_resourceType":"stylesheet",
     "request":{"url":"https://shop.example/site.css"},"_initiator":{"url":"https://shop.example/"}}]}}

**Right:** site.css blocks the paint, which is guessed at 1,070 ms, as it is without the second entry.
README.md says that the page's style sheets block it.

**Seen:** the paint is guessed at 60 ms. site.css is offered Load lazily, and striking it out leaves the
paint with "no change". The one note is that sw.js isn't in the table. The real export gave 63 ms where
Chromium painted at 1,160, and suggested striking out only the favicon. Question 4 above has a copy of
the page too, but this one comes after the page, and isn't a redirect.

### 4. With 200 files, the suggestions miss the one that the paint waited for

One small script is slow, and 25 larger ones are quick. Paste what this Python prints:

    print("url,asked by,size,start,end\n/,,10 kB,0,100\n//tags.example/tag.js,/,1 kB,100,3000")
    for i in range(25): print(f"s{i}.js,/,20 kB,{100+i*10},{110+i*10}")
    for i in range(173): print(f"p{i}.jpg,/,10 kB,{400+i*10},{410+i*10}")

**Right:** tag.js is first under "Worth striking out", as it is with only 100 of the pictures. Striking it
out by hand paints 2,650 ms sooner, and the same panel says that the paint waited for it.

**Seen:** it's not there. Five other scripts are, each for "1 ms sooner". When those gain nothing, the
panel says "No one file seems to make a difference", and 11 of them are enough in a load of 300.
Nothing says that only some files were tried. README.md gives such a limit only for the suggested
fixes, and tries the paint's chain first there.

### For the owner to decide

These don't go against README.md, but could mislead.

1. **Should the favicon count toward "Fully loaded"?** Chromium asks for it once the rest has loaded, but
   an estimate keeps its delay after the page. So where it's last, as in most of my exports, other
   strikes and fixes give "no change", and striking out the favicon is suggested. A real preload ended
   the load 287 ms sooner, where the estimate said "no change". Here, strike out app.js:

       url,asked by,start,end
       /,,0,100
       app.js,/,100,2000
       favicon.ico,/,2010,2050

2. **Should a dot separate thousands where a comma is the decimal mark?** This is read without a note as a
   paint at 2 ms, a load of 397 ms and 235 B in all. It means 2,400 ms, 2,345 ms and 235 kB.

       url;size;start;duration
       /;24.500;0;380,5
       app.js;210.000;395;1.950
       first paint;2.400

3. **Should a HAR entry with status 200 ever be taken for a redirect?** A page with inline styles, an
   inline icon and one frame is. The frame then counts as the page, and its script as a blocker. A real
   export's paint was guessed at 1,413 ms where Chromium painted at 120, with the advice to "Link
   straight to the page, so that there's no redirect".
