url,asked by,size,found,start,setup,first byte,end,blocking,protocol
https://courier.example/,,38 kB,0,0,177,347,451,yes,http/1.1
https://static.courier.example/site.css,courier.example,46 kB,363,363,168,606,775,yes,http/1.1
https://cdn.splitly.example/ab-test.js,courier.example,92 kB,370,370,260,760,1182,yes,h2
https://static.courier.example/app.js,courier.example,128 kB,381,381,173,634,1794,,http/1.1
https://tags.adwell.example/tags.js,courier.example,58 kB,387,387,220,707,1269,,h2
https://static.courier.example/masthead.svg,courier.example,9 kB,398,398,177,645,707,,http/1.1
https://static.courier.example/harbour-fire.jpg,courier.example,286 kB,405,405,167,657,2108,,http/1.1
https://static.courier.example/council.jpg,courier.example,84 kB,413,413,170,663,1459,,http/1.1
https://static.courier.example/ferry.jpg,courier.example,96 kB,420,420,175,677,1625,,http/1.1
https://static.courier.example/derby.jpg,courier.example,71 kB,426,707,0,785,1484,,http/1.1
https://static.courier.example/weather-map.png,courier.example,112 kB,433,775,0,865,1867,,http/1.1
https://fonts.typecase.example/fonts.css,site.css,3 kB,787,787,210,1082,1100,yes,h2
https://fonts.typecase.example/headline.woff2,fonts.css,44 kB,1125,1125,0,1200,1651,,h2
https://fonts.typecase.example/body.woff2,fonts.css,36 kB,1128,1128,0,1203,1570,,h2
https://libs.example/jquery.js,ab-test.js + comments.js,31 kB,1206,1206,190,1476,1641,yes,h2
https://cdn.splitly.example/variants.js,ab-test.js,18 kB,1217,1217,0,1427,1529,yes,h2
https://tags.adwell.example/ads.js,tags.js,104 kB,1329,1329,0,1419,1996,,h2
https://static.courier.example/recipe.jpg,courier.example,64 kB,440,1459,0,1534,1928,,http/1.1
https://static.courier.example/comments.js,courier.example,41 kB,447,1484,0,1559,1855,,http/1.1
https://courier.example/api/comments.json,comments.js,14 kB,1900,1900,0,2120,2173,,http/1.1
https://bid.adwell.example/auction.json,ads.js,6 kB,2066,2066,238,2554,2582,,http/1.1
https://bid.adwell.example/banner.gif,auction.json,148 kB,2612,2612,0,2702,2943,,http/1.1
first paint,1705
