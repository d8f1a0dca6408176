url,asked by,size,found,start,setup,first byte,end,blocking,protocol
https://app.tally.example/,,4 kB,0,0,130,220,240,yes,h2
https://cdn.tally.example/main.js,app.tally.example,168 kB,229,229,150,444,990,yes,h2
https://cdn.tally.example/vendor.js,app.tally.example,224 kB,231,231,148,444,1064,yes,h2
https://cdn.tally.example/polyfills.js,app.tally.example,118 kB,233,233,146,444,862,yes,h2
https://cdn.tally.example/main.css,app.tally.example,22 kB,235,235,144,444,533,yes,h2
https://js.replayer.example/recorder.js,app.tally.example,196 kB,239,239,190,504,1156,,h2
https://cdn.tally.example/inter.woff2,main.css,48 kB,563,563,0,628,968,,h2
https://cdn.tally.example/flags.json,main.js,2 kB,1100,1100,0,1210,1221,yes,h2
https://api.tally.example/session.json,main.js,2 kB,1110,1110,160,1410,1421,yes,h2
https://js.replayer.example/worker.js,recorder.js,62 kB,1236,1236,0,1311,1455,,h2
https://cdn.tally.example/dashboard.js,session.json,88 kB,1439,1439,0,1504,1679,yes,h2
https://cdn.tally.example/inbox.js,session.json,142 kB,1445,1445,0,1515,1770,,h2
https://cdn.tally.example/charts.js,dashboard.js,174 kB,1705,1705,0,1770,2038,yes,h2
https://cdn.tally.example/dates.js,dashboard.js + inbox.js,68 kB,1707,1707,0,1772,1930,yes,h2
https://api.tally.example/totals.json,dashboard.js,26 kB,1739,1739,0,2209,2290,,h2
https://api.tally.example/messages.json,inbox.js,19 kB,1820,1820,0,2030,2096,,h2
https://cdn.tally.example/avatars.webp,messages.json,54 kB,2126,2126,0,2191,2320,,h2
first paint,2123
