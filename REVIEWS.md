# Reviews

## 2027-01-08, at 17960ff

Four bugs, each seen in Chromium. None breaks a proved rule, and none is in Load lazily itself.

**Tried.** Real DevTools exports of seven small local sites, with redirects, a frame, modules, a worker
and a cross-site fetch. The ticket's six cases, its labels and a phone's screen. Real pastes, keys, a
drag and Ctrl with the wheel. Two tabs, and files that are empty, cut short, in UTF-16, with a byte
order mark or of 53 MB. The largest sizes and times, and 3,000 rows as a queue, a chain and copies.
On 5,000 drawn tables with strikes and all four fixes, nothing panicked, the right files went, none
started too soon or over its host's limit, and with no changes the estimate was the recording.

### 1. A favicon on another host makes a redirect count as the page

The site redirects `/` to `/en/`, whose icon is on a CDN. Chromium gives an icon no initiator, and
sends another host only the site's origin as the referrer. Paste this, which has a real export's shape:

    {"log":{"entries":[
    {"startedDateTime":"2027-01-08T10:00:00.000Z","timings":{"wait":50},"_resourceType":"document",
     "request":{"url":"http://shop.example/"},"response":{"status":302,"redirectURL":"/en/"}},
    {"startedDateTime":"2027-01-08T10:00:00.050Z","timings":{"wait":100},"_resourceType":"document",
     "request":{"url":"http://shop.example/en/"}},
    {"startedDateTime":"2027-01-08T10:00:00.150Z","timings":{"wait":900},"_resourceType":"script",
     "request":{"url":"http://shop.example/app.js"},"_initiator":{"url":"http://shop.example/en/"}},
    {"startedDateTime":"2027-01-08T10:00:01.060Z","timings":{"wait":50},"_initiator":{"type":"other"},
     "request":{"url":"http://cdn.example/icon.png",
      "headers":[{"name":"Referer","value":"http://shop.example/"}]}}]}}

**Right:** `/en/` is the page, app.js blocks the paint, and that's guessed at 1,050 ms, as it is without
the last entry. The file says that `/` is a 302, which can't paint or ask for an icon.

**Seen:** the paint is guessed at 50 ms, before the page has begun to arrive, with no note. Only the
redirect blocks it, striking out app.js gives "no change", and the page itself can be loaded lazily. The
real export gave 55 ms where Chromium painted at 1,080, and suggested striking out only the icon. With
a real export's `_` fields taken out, a script on a CDN also made the redirect count as the page.

### 2. A script that comes through a redirect doesn't block the paint

The page has `<script src="http://cdn.example/lib">`, which redirects to its current version:

    {"log":{"entries":[
    {"startedDateTime":"2027-01-08T10:00:00.000Z","timings":{"wait":50},"_resourceType":"document",
     "request":{"url":"http://shop.example/"}},
    {"startedDateTime":"2027-01-08T10:00:00.060Z","timings":{"wait":60},"_resourceType":"script",
     "request":{"url":"http://cdn.example/lib"},"_initiator":{"url":"http://shop.example/"},
     "response":{"status":302,"redirectURL":"/v2/lib.js"},"_priority":"High"},
    {"startedDateTime":"2027-01-08T10:00:00.120Z","timings":{"wait":900},"_resourceType":"script",
     "request":{"url":"http://cdn.example/v2/lib.js"},"_initiator":{"url":"http://shop.example/"},
     "_priority":"High"}]}}

**Right:** lib.js blocks the paint, which is guessed at 1,020 ms. README.md says that the page's scripts
block it unless their priority is low.

**Seen:** the redirect blocks the paint and the script doesn't. The paint is guessed at 120 ms, with no
note. Striking out lib.js gives "no change", and it's offered Load lazily. The real export gave 219 ms
where Chromium painted at 1,064, and said that the paint had waited for a style sheet.

### 3. A table with a mistake is pasted twice, and its error doesn't show

With no table of your own yet, copy these lines, with their last line break, and press Ctrl+V on the page:

    /,,0,100
    app.js,/,100,200

**Right:** the editor opens with those two lines, and says that the header is missing. It does just that
when there's a table to replace.

**Seen:** it opens with all four lines of two copies, and no message. Type the header
`url,asked by,start,end` above them and draw: there are 4 downloads, with no note. Each refused
table that I pasted this way was doubled. One that has a header but no last line break gets a false error
where the copies join, "This row has more cells than the header". The page tests' `paste` doesn't show
this, so use a real one.

### 4. Striking out a script leaves its request's CORS preflight

app.js fetches from another host with a header of its own, so the browser sends an OPTIONS request first:

    {"log":{"entries":[
    {"startedDateTime":"2027-01-08T10:00:00.000Z","timings":{"wait":50},
     "request":{"url":"http://shop.example/"}},
    {"startedDateTime":"2027-01-08T10:00:00.060Z","timings":{"wait":240},
     "request":{"url":"http://shop.example/app.js"},"_initiator":{"url":"http://shop.example/"}},
    {"startedDateTime":"2027-01-08T10:00:00.310Z","timings":{"blocked":301,"wait":300},
     "request":{"url":"http://api.example/cart"},"_initiator":{"url":"http://shop.example/app.js"}},
    {"startedDateTime":"2027-01-08T10:00:00.311Z","timings":{"wait":300},"_resourceType":"preflight",
     "request":{"method":"OPTIONS","url":"http://api.example/cart"},
     "_initiator":{"type":"preflight","url":"http://api.example/cart"}}]}}

**Right:** without app.js, only the page is left, and it's fully loaded at 50 ms. The file says that the
preflight is for that fetch, and SPEC.md says that the downloads which nothing else asked for go.

**Seen:** the preflight stays, and the load ends at 611 ms. There's a note that cart "started before any
file that asked for it". The fetch's 301 ms wait for its preflight is explained as the browser holding it
back, with the advice to raise its fetchpriority. The real export did the same.

### For the owner to decide

These follow README.md, but could mislead.

1. **Should the files that follow a lazy one free their bandwidth?** Here, with loader.js lazy, video.mp4
   moves to after the paint, yet the "best case" for the paint is "no change". With video.mp4 lazy
   instead, it's 750 ms sooner. Widgets and players are often loaded like this.

       url,asked by,size,start,first byte,end,blocking
       /,,10 kB,0,50,100,yes
       loader.js,/,1 kB,100,110,120,no
       app.js,/,300 kB,100,200,1200,yes
       video.mp4,loader.js,900 kB,130,200,1200,no
       first paint,1230

2. **Should a lazy file serve its browser hold again after the paint?** Here hero.jpg was held until app.js
   had come. Made lazy, it's "put off until the first paint, at 1,020 ms", but starts at 1,920 on an idle
   line. The "best case" is 920 ms later, where 20 ms is likelier, and the details don't say why.

       url,asked by,found,start,end,blocking
       /,,0,0,100,yes
       app.js,/,100,100,1000,yes
       hero.jpg,/,100,1000,1200,no
       first paint,1020

3. **Should Load lazily be refused for a file whose blocker another blocker asks for too?** The ticket
   offers it for files that don't block the paint. Here chat.js is refused, though app.js fetches lib.js.

       url,asked by,start,end,blocking
       /,,0,100,yes
       chat.js,/,100,150,no
       app.js,/,100,200,yes
       lib.js,chat.js + app.js,210,400,yes

4. **Should a HAR redirect count as a copy of the page?** When a page sets a cookie and redirects to its own
   address, the redirect is taken to ask for all of the page's files. In a real export, their waits were
   explained from the redirect's end, and striking out the page removed none of them.
5. **Should a column that isn't understood get a note?** Under the header `url,referer,size_kb,start,end`,
   the askers and sizes are dropped without one, so striking out a script leaves what it asked for.
