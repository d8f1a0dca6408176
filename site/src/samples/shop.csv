url,asked by,size,found,start,setup,first byte,end,blocking,protocol
https://kilnworks.example/,,24 kB,0,0,162,332,409,yes,http/1.1
https://kilnworks.example/theme.css,kilnworks.example,58 kB,345,345,168,608,807,yes,http/1.1
https://kilnworks.example/slider.js,kilnworks.example,74 kB,351,351,168,614,849,yes,http/1.1
https://kilnworks.example/studio.mp4,kilnworks.example,940 kB,360,360,156,626,2739,,http/1.1
https://kilnworks.example/photos/teapot.jpg,kilnworks.example,48 kB,364,364,167,631,900,,http/1.1
https://kilnworks.example/photos/jug.jpg,kilnworks.example,85 kB,368,368,165,646,1064,,http/1.1
https://chat.helpdeck.example/widget.js,kilnworks.example,136 kB,406,406,240,756,1403,,h2
https://kilnworks.example/photos/mug-blue.jpg,kilnworks.example,52 kB,371,409,0,535,800,,http/1.1
https://kilnworks.example/photos/mug-ash.jpg,kilnworks.example,89 kB,374,800,0,939,1392,,http/1.1
https://kilnworks.example/photos/bowl-wide.jpg,kilnworks.example,56 kB,377,807,0,919,1199,,http/1.1
https://kilnworks.example/photos/bowl-rice.jpg,kilnworks.example,93 kB,379,849,0,974,1434,,http/1.1
https://kilnworks.example/photos/vase-tall.jpg,kilnworks.example,60 kB,382,900,0,1038,1349,,http/1.1
https://kilnworks.example/photos/vase-bud.jpg,kilnworks.example,97 kB,385,1064,0,1175,1576,,http/1.1
https://kilnworks.example/photos/platter.jpg,kilnworks.example,64 kB,387,1199,0,1323,1559,,http/1.1
https://kilnworks.example/photos/butter-dish.jpg,kilnworks.example,101 kB,390,1349,0,1486,1934,,http/1.1
https://kilnworks.example/photos/egg-cup.jpg,kilnworks.example,68 kB,392,1392,0,1502,1803,,http/1.1
https://kilnworks.example/photos/planter.jpg,kilnworks.example,105 kB,395,1434,0,1557,2006,,http/1.1
https://chat.helpdeck.example/agent.png,widget.js,22 kB,1493,1493,0,1603,1702,,h2
https://kilnworks.example/photos/lamp.jpg,kilnworks.example,72 kB,397,1559,0,1695,2006,,http/1.1
https://kilnworks.example/photos/tile-set.jpg,kilnworks.example,109 kB,399,1576,0,1685,2094,,http/1.1
https://kilnworks.example/grid.css,theme.css,7 kB,815,1803,0,1898,1930,yes,http/1.1
https://kilnworks.example/sale-slide.jpg,slider.js,164 kB,889,1930,0,2030,2365,,http/1.1
https://kilnworks.example/serif.woff2,grid.css,42 kB,1950,1950,0,2045,2169,,http/1.1
first paint,1978
