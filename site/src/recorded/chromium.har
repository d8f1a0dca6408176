{"log":{"version":"1.2","creator":{"name":"WebInspector","version":"537.36"},"pages":[{"startedDateTime":"2027-01-08T10:17:14.484Z","id":"page_3","title":"http://shop.example/","pageTimings":{"onContentLoad":339.83599999999115,"onLoad":1096.400000000017}}],"entries":[
{"_initiator":{"type":"other"},"_priority":"VeryHigh","_resourceType":"document","cache":{},"request":{"method":"GET","url":"http://shop.example/","httpVersion":"HTTP/1.1","headers":[],"queryString":[],"cookies":[],"headersSize":433,"bodySize":0},"response":{"status":302,"statusText":"Found","httpVersion":"HTTP/1.1","headers":[],"cookies":[],"content":{"size":0,"mimeType":"text/html","compression":0},"redirectURL":"/en/#top","headersSize":184,"bodySize":0,"_transferSize":184,"_error":null,"_fetchedViaServiceWorker":false},"startedDateTime":"2027-01-08T10:17:14.482Z","time":57.00000000001637,"timings":{"blocked":2.4230000000207292,"dns":-1,"ssl":-1,"connect":-1,"send":0.09599999999999997,"wait":51.50999999999336,"receive":2.9710000000022774,"_blocked_queueing":1.8830000000207292,"_workerStart":-1,"_workerReady":-1,"_workerFetchStart":-1,"_workerRespondWithSettled":-1},"_connectionId":"973","pageref":"page_3"},
{"_initiator":{"type":"other"},"_priority":"VeryHigh","_resourceType":"document","cache":{},"request":{"method":"GET","url":"http://shop.example/en/","httpVersion":"HTTP/1.1","headers":[],"queryString":[],"cookies":[],"headersSize":436,"bodySize":0},"response":{"status":200,"statusText":"OK","httpVersion":"HTTP/1.1","headers":[],"cookies":[],"content":{"size":313,"mimeType":"text/html","compression":0},"redirectURL":"","headersSize":163,"bodySize":313,"_transferSize":476,"_error":null,"_fetchedViaServiceWorker":false},"startedDateTime":"2027-01-08T10:17:14.539Z","time":53.78999999999223,"timings":{"blocked":1.5619999999991487,"dns":-1,"ssl":-1,"connect":-1,"send":0.08899999999999997,"wait":51.46899999997937,"receive":0.6700000000137152,"_blocked_queueing":1.0359999999991487,"_workerStart":-1,"_workerReady":-1,"_workerFetchStart":-1,"_workerRespondWithSettled":-1},"_connectionId":"973","pageref":"page_3"},
{"_initiator":{"type":"parser","url":"http://shop.example/en/","lineNumber":0},"_priority":"VeryHigh","_resourceType":"stylesheet","cache":{},"request":{"method":"GET","url":"http://shop.example/site.css","httpVersion":"HTTP/1.1","headers":[{"name":"Referer","value":"http://shop.example/en/"}],"queryString":[],"cookies":[],"headersSize":318,"bodySize":0},"response":{"status":200,"statusText":"OK","httpVersion":"HTTP/1.1","headers":[],"cookies":[],"content":{"size":13,"mimeType":"text/css","compression":0},"redirectURL":"","headersSize":161,"bodySize":13,"_transferSize":174,"_error":null,"_fetchedViaServiceWorker":false},"startedDateTime":"2027-01-08T10:17:14.607Z","time":106.52900000002319,"timings":{"blocked":3.5080000000427463,"dns":-1,"ssl":-1,"connect":-1,"send":0.09299999999999997,"wait":102.19999999999948,"receive":0.7279999999809661,"_blocked_queueing":3.0000000000427463,"_workerStart":-1,"_workerReady":-1,"_workerFetchStart":-1,"_workerRespondWithSettled":-1},"_connectionId":"973","pageref":"page_3"},
{"_initiator":{"type":"parser","url":"http://shop.example/en/","lineNumber":0},"_priority":"High","_resourceType":"script","cache":{},"request":{"method":"GET","url":"http://shop.example/app.js","httpVersion":"HTTP/1.1","headers":[{"name":"Referer","value":"http://shop.example/en/"}],"queryString":[],"cookies":[],"headersSize":301,"bodySize":0},"response":{"status":200,"statusText":"OK","httpVersion":"HTTP/1.1","headers":[],"cookies":[],"content":{"size":1,"mimeType":"text/javascript","compression":0},"redirectURL":"","headersSize":167,"bodySize":1,"_transferSize":168,"_error":null,"_fetchedViaServiceWorker":false},"startedDateTime":"2027-01-08T10:17:14.608Z","time":207.31599999999162,"timings":{"blocked":4.7300000000131766,"dns":-1,"ssl":-1,"connect":-1,"send":0.8099999999999998,"wait":200.83600000002113,"receive":0.9399999999573083,"_blocked_queueing":3.4620000000131768,"_workerStart":-1,"_workerReady":-1,"_workerFetchStart":-1,"_workerRespondWithSettled":-1},"_connectionId":"1016","pageref":"page_3"},
{"_initiator":{"type":"parser","url":"http://shop.example/en/","lineNumber":0},"_priority":"High","_resourceType":"image","cache":{},"request":{"method":"GET","url":"http://shop.example/hero.gif","httpVersion":"HTTP/1.1","headers":[{"name":"Referer","value":"http://shop.example/en/"}],"queryString":[],"cookies":[],"headersSize":374,"bodySize":0},"response":{"status":200,"statusText":"OK","httpVersion":"HTTP/1.1","headers":[],"cookies":[],"content":{"size":37,"mimeType":"image/gif","compression":0},"redirectURL":"","headersSize":162,"bodySize":37,"_transferSize":199,"_error":null,"_fetchedViaServiceWorker":false},"startedDateTime":"2027-01-08T10:17:14.608Z","time":908.157000000017,"timings":{"blocked":6.007999999997166,"dns":-1,"ssl":-1,"connect":-1,"send":0.11000000000000032,"wait":901.1689999999994,"receive":0.8700000000203545,"_blocked_queueing":3.715999999997166,"_workerStart":-1,"_workerReady":-1,"_workerFetchStart":-1,"_workerRespondWithSettled":-1},"_connectionId":"962","pageref":"page_3"},
{"_initiator":{"type":"parser","url":"http://shop.example/en/","lineNumber":0},"_priority":"High","_resourceType":"image","cache":{},"request":{"method":"GET","url":"http://shop.example/p0.gif","httpVersion":"HTTP/1.1","headers":[{"name":"Referer","value":"http://shop.example/en/"}],"queryString":[],"cookies":[],"headersSize":372,"bodySize":0},"response":{"status":200,"statusText":"OK","httpVersion":"HTTP/1.1","headers":[],"cookies":[],"content":{"size":37,"mimeType":"image/gif","compression":0},"redirectURL":"","headersSize":162,"bodySize":37,"_transferSize":199,"_error":null,"_fetchedViaServiceWorker":false},"startedDateTime":"2027-01-08T10:17:14.608Z","time":309.23799999999346,"timings":{"blocked":6.094999999984979,"dns":-1,"ssl":-1,"connect":-1,"send":0.06800000000000006,"wait":301.58600000001616,"receive":1.488999999992302,"_blocked_queueing":3.990999999984979,"_workerStart":-1,"_workerReady":-1,"_workerFetchStart":-1,"_workerRespondWithSettled":-1},"_connectionId":"990","pageref":"page_3"},
{"_initiator":{"type":"parser","url":"http://shop.example/en/","lineNumber":0},"_priority":"High","_resourceType":"image","cache":{},"request":{"method":"GET","url":"http://shop.example/p1.gif","httpVersion":"HTTP/1.1","headers":[{"name":"Referer","value":"http://shop.example/en/"}],"queryString":[],"cookies":[],"headersSize":372,"bodySize":0},"response":{"status":200,"statusText":"OK","httpVersion":"HTTP/1.1","headers":[],"cookies":[],"content":{"size":37,"mimeType":"image/gif","compression":0},"redirectURL":"","headersSize":162,"bodySize":37,"_transferSize":199,"_error":null,"_fetchedViaServiceWorker":false},"startedDateTime":"2027-01-08T10:17:14.608Z","time":514.3609999999512,"timings":{"blocked":211.84299999999757,"dns":-1,"ssl":-1,"connect":-1,"send":0.07899999999999996,"wait":301.50199999998875,"receive":0.9369999999648826,"_blocked_queueing":210.21799999999757,"_workerStart":-1,"_workerReady":-1,"_workerFetchStart":-1,"_workerRespondWithSettled":-1},"_connectionId":"1016","pageref":"page_3"},
{"_initiator":{"type":"parser","url":"http://shop.example/en/","lineNumber":0},"_priority":"High","_resourceType":"image","cache":{},"request":{"method":"GET","url":"http://shop.example/p2.gif","httpVersion":"HTTP/1.1","headers":[{"name":"Referer","value":"http://shop.example/en/"}],"queryString":[],"cookies":[],"headersSize":372,"bodySize":0},"response":{"status":200,"statusText":"OK","httpVersion":"HTTP/1.1","headers":[],"cookies":[],"content":{"size":37,"mimeType":"image/gif","compression":0},"redirectURL":"","headersSize":162,"bodySize":37,"_transferSize":199,"_error":null,"_fetchedViaServiceWorker":false},"startedDateTime":"2027-01-08T10:17:14.608Z","time":518.4919999999806,"timings":{"blocked":214.32799999999088,"dns":-1,"ssl":-1,"connect":-1,"send":0.06499999999999995,"wait":303.0009999999766,"receive":1.098000000013144,"_blocked_queueing":210.76099999999087,"_workerStart":-1,"_workerReady":-1,"_workerFetchStart":-1,"_workerRespondWithSettled":-1},"_connectionId":"973","pageref":"page_3"},
{"_initiator":{"type":"parser","url":"http://shop.example/en/","lineNumber":0},"_priority":"High","_resourceType":"image","cache":{},"request":{"method":"GET","url":"http://shop.example/p3.gif","httpVersion":"HTTP/1.1","headers":[{"name":"Referer","value":"http://shop.example/en/"}],"queryString":[],"cookies":[],"headersSize":372,"bodySize":0},"response":{"status":200,"statusText":"OK","httpVersion":"HTTP/1.1","headers":[],"cookies":[],"content":{"size":37,"mimeType":"image/gif","compression":0},"redirectURL":"","headersSize":162,"bodySize":37,"_transferSize":199,"_error":null,"_fetchedViaServiceWorker":false},"startedDateTime":"2027-01-08T10:17:14.608Z","time":519.3390000000022,"timings":{"blocked":214.70900000003684,"dns":-1,"ssl":-1,"connect":-1,"send":0.6710000000000003,"wait":302.60800000002257,"receive":1.3509999999428146,"_blocked_queueing":211.05800000003683,"_workerStart":-1,"_workerReady":-1,"_workerFetchStart":-1,"_workerRespondWithSettled":-1},"_connectionId":"996","pageref":"page_3"},
{"_initiator":{"type":"parser","url":"http://shop.example/en/","lineNumber":0},"_priority":"High","_resourceType":"image","cache":{},"request":{"method":"GET","url":"http://shop.example/p4.gif","httpVersion":"HTTP/1.1","headers":[{"name":"Referer","value":"http://shop.example/en/"}],"queryString":[],"cookies":[],"headersSize":372,"bodySize":0},"response":{"status":200,"statusText":"OK","httpVersion":"HTTP/1.1","headers":[],"cookies":[],"content":{"size":37,"mimeType":"image/gif","compression":0},"redirectURL":"","headersSize":162,"bodySize":37,"_transferSize":199,"_error":null,"_fetchedViaServiceWorker":false},"startedDateTime":"2027-01-08T10:17:14.608Z","time":519.6659999999724,"timings":{"blocked":217.1019999999779,"dns":-1,"ssl":-1,"connect":-1,"send":0.07200000000000006,"wait":301.62800000001585,"receive":0.8639999999786596,"_blocked_queueing":211.3289999999779,"_workerStart":-1,"_workerReady":-1,"_workerFetchStart":-1,"_workerRespondWithSettled":-1},"_connectionId":"1010","pageref":"page_3"},
{"_initiator":{"type":"parser","url":"http://shop.example/en/","lineNumber":0},"_priority":"High","_resourceType":"image","cache":{},"request":{"method":"GET","url":"http://shop.example/p5.gif","httpVersion":"HTTP/1.1","headers":[{"name":"Referer","value":"http://shop.example/en/"}],"queryString":[],"cookies":[],"headersSize":372,"bodySize":0},"response":{"status":200,"statusText":"OK","httpVersion":"HTTP/1.1","headers":[],"cookies":[],"content":{"size":37,"mimeType":"image/gif","compression":0},"redirectURL":"","headersSize":162,"bodySize":37,"_transferSize":199,"_error":null,"_fetchedViaServiceWorker":false},"startedDateTime":"2027-01-08T10:17:14.608Z","time":969.6050000000014,"timings":{"blocked":667.6549999999921,"dns":-1,"ssl":-1,"connect":-1,"send":0.08199999999999363,"wait":301.17599999999425,"receive":0.6920000000150139,"_blocked_queueing":217.78499999999212,"_workerStart":-1,"_workerReady":-1,"_workerFetchStart":-1,"_workerRespondWithSettled":-1},"_connectionId":"990","pageref":"page_3"},
{"_initiator":{"type":"parser","url":"http://shop.example/en/","lineNumber":0},"_priority":"High","_resourceType":"image","cache":{},"request":{"method":"GET","url":"http://shop.example/p6.gif","httpVersion":"HTTP/1.1","headers":[{"name":"Referer","value":"http://shop.example/en/"}],"queryString":[],"cookies":[],"headersSize":372,"bodySize":0},"response":{"status":200,"statusText":"OK","httpVersion":"HTTP/1.1","headers":[],"cookies":[],"content":{"size":37,"mimeType":"image/gif","compression":0},"redirectURL":"","headersSize":162,"bodySize":37,"_transferSize":199,"_error":null,"_fetchedViaServiceWorker":false},"startedDateTime":"2027-01-08T10:17:14.608Z","time":666.8639999999755,"timings":{"blocked":363.61699999996597,"dns":-1,"ssl":-1,"connect":-1,"send":0.14500000000001023,"wait":302.22999999999416,"receive":0.872000000015305,"_blocked_queueing":217.254999999966,"_workerStart":-1,"_workerReady":-1,"_workerFetchStart":-1,"_workerRespondWithSettled":-1},"_connectionId":"990","pageref":"page_3"},
{"_initiator":{"type":"parser","url":"http://shop.example/en/","lineNumber":0},"_priority":"High","_resourceType":"image","cache":{},"request":{"method":"GET","url":"http://shop.example/p7.gif","httpVersion":"HTTP/1.1","headers":[{"name":"Referer","value":"http://shop.example/en/"}],"queryString":[],"cookies":[],"headersSize":372,"bodySize":0},"response":{"status":200,"statusText":"OK","httpVersion":"HTTP/1.1","headers":[],"cookies":[],"content":{"size":37,"mimeType":"image/gif","compression":0},"redirectURL":"","headersSize":162,"bodySize":37,"_transferSize":199,"_error":null,"_fetchedViaServiceWorker":false},"startedDateTime":"2027-01-08T10:17:14.609Z","time":823.1610000000273,"timings":{"blocked":520.3260000000308,"dns":-1,"ssl":-1,"connect":-1,"send":0.036000000000001364,"wait":301.76399999999484,"receive":1.0350000000016735,"_blocked_queueing":217.52200000003086,"_workerStart":-1,"_workerReady":-1,"_workerFetchStart":-1,"_workerRespondWithSettled":-1},"_connectionId":"996","pageref":"page_3"},
{"_initiator":{"type":"parser","url":"http://shop.example/en/","lineNumber":0},"_priority":"High","_resourceType":"image","cache":{},"request":{"method":"GET","url":"http://shop.example/p8.gif","httpVersion":"HTTP/1.1","headers":[{"name":"Referer","value":"http://shop.example/en/"}],"queryString":[],"cookies":[],"headersSize":372,"bodySize":0},"response":{"status":200,"statusText":"OK","httpVersion":"HTTP/1.1","headers":[],"cookies":[],"content":{"size":37,"mimeType":"image/gif","compression":0},"redirectURL":"","headersSize":162,"bodySize":37,"_transferSize":199,"_error":null,"_fetchedViaServiceWorker":false},"startedDateTime":"2027-01-08T10:17:14.609Z","time":822.2979999999893,"timings":{"blocked":520.057999999975,"dns":-1,"ssl":-1,"connect":-1,"send":0.07399999999995543,"wait":300.9980000000074,"receive":1.1680000000069413,"_blocked_queueing":217.36399999997502,"_workerStart":-1,"_workerReady":-1,"_workerFetchStart":-1,"_workerRespondWithSettled":-1},"_connectionId":"973","pageref":"page_3"},
{"_initiator":{"type":"parser","url":"http://shop.example/en/","lineNumber":0},"_priority":"High","_resourceType":"image","cache":{},"request":{"method":"GET","url":"http://shop.example/p9.gif","httpVersion":"HTTP/1.1","headers":[{"name":"Referer","value":"http://shop.example/en/"}],"queryString":[],"cookies":[],"headersSize":372,"bodySize":0},"response":{"status":200,"statusText":"OK","httpVersion":"HTTP/1.1","headers":[],"cookies":[],"content":{"size":37,"mimeType":"image/gif","compression":0},"redirectURL":"","headersSize":162,"bodySize":37,"_transferSize":199,"_error":null,"_fetchedViaServiceWorker":false},"startedDateTime":"2027-01-08T10:17:14.609Z","time":816.6709999999853,"timings":{"blocked":514.528000000005,"dns":-1,"ssl":-1,"connect":-1,"send":0.4370000000000118,"wait":301.06500000000693,"receive":0.6409999999732463,"_blocked_queueing":217.2170000000051,"_workerStart":-1,"_workerReady":-1,"_workerFetchStart":-1,"_workerRespondWithSettled":-1},"_connectionId":"1016","pageref":"page_3"},
{"_initiator":{"type":"parser","url":"http://shop.example/en/","lineNumber":0},"_priority":"High","_resourceType":"image","cache":{},"request":{"method":"GET","url":"http://shop.example/p10.gif","httpVersion":"HTTP/1.1","headers":[{"name":"Referer","value":"http://shop.example/en/"}],"queryString":[],"cookies":[],"headersSize":373,"bodySize":0},"response":{"status":200,"statusText":"OK","httpVersion":"HTTP/1.1","headers":[],"cookies":[],"content":{"size":37,"mimeType":"image/gif","compression":0},"redirectURL":"","headersSize":162,"bodySize":37,"_transferSize":199,"_error":null,"_fetchedViaServiceWorker":false},"startedDateTime":"2027-01-08T10:17:14.609Z","time":822.5709999999822,"timings":{"blocked":520.1359999999952,"dns":-1,"ssl":-1,"connect":-1,"send":0.03200000000003911,"wait":301.3980000000233,"receive":1.0049999999637294,"_blocked_queueing":217.31099999999515,"_workerStart":-1,"_workerReady":-1,"_workerFetchStart":-1,"_workerRespondWithSettled":-1},"_connectionId":"1010","pageref":"page_3"},
{"_initiator":{"type":"script","stack":{"callFrames":[{"functionName":"","scriptId":"34","url":"http://shop.example/en/","lineNumber":0,"columnNumber":291}]}},"_priority":"High","_resourceType":"fetch","cache":{},"request":{"method":"GET","url":"http://shop.example/api","httpVersion":"HTTP/1.1","headers":[{"name":"Referer","value":"http://shop.example/en/"}],"queryString":[],"cookies":[],"headersSize":298,"bodySize":0},"response":{"status":200,"statusText":"OK","httpVersion":"HTTP/1.1","headers":[],"cookies":[],"content":{"size":2,"mimeType":"application/json","compression":0},"redirectURL":"","headersSize":168,"bodySize":2,"_transferSize":170,"_error":null,"_fetchedViaServiceWorker":false},"startedDateTime":"2027-01-08T10:17:14.819Z","time":153.75000000000227,"timings":{"blocked":99.27699999998077,"dns":-1,"ssl":-1,"connect":-1,"send":0.13900000000001,"wait":51.895999999980916,"receive":2.4380000000405744,"_blocked_queueing":2.9569999999807806,"_workerStart":-1,"_workerReady":-1,"_workerFetchStart":-1,"_workerRespondWithSettled":-1},"_connectionId":"990","pageref":"page_3"},
{"_initiator":{"type":"other"},"_priority":"High","_resourceType":"other","cache":{},"request":{"method":"GET","url":"http://shop.example/favicon.ico","httpVersion":"HTTP/1.1","headers":[{"name":"Referer","value":"http://shop.example/en/"}],"queryString":[],"cookies":[],"headersSize":377,"bodySize":0},"response":{"status":200,"statusText":"OK","httpVersion":"HTTP/1.1","headers":[],"cookies":[],"content":{"size":37,"mimeType":"image/gif","compression":0},"redirectURL":"","headersSize":166,"bodySize":37,"_transferSize":203,"_error":null,"_fetchedViaServiceWorker":false},"startedDateTime":"2027-01-08T10:17:15.585Z","time":53.98700000000645,"timings":{"blocked":1.668999999976426,"dns":-1,"ssl":-1,"connect":-1,"send":0.08599999999999997,"wait":51.27200000000952,"receive":0.9600000000205,"_blocked_queueing":1.044999999976426,"_workerStart":-1,"_workerReady":-1,"_workerFetchStart":-1,"_workerRespondWithSettled":-1},"_connectionId":"990","pageref":"page_3"}
]}}
