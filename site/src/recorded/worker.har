{"log":{"version":"1.2","creator":{"name":"WebInspector","version":"537.36"},"pages":[{"startedDateTime":"2027-01-08T14:55:00.476Z","id":"page_2","title":"http://shop.example/sw/","pageTimings":{"onContentLoad":704.6020000000226,"onLoad":706.0880000000225}}],"entries":[
{"_initiator":{"type":"other"},"_priority":"VeryHigh","_resourceType":"document","cache":{},"request":{"method":"GET","url":"http://shop.example/sw/","httpVersion":"http/1.1","headers":[],"queryString":[],"cookies":[],"headersSize":-1,"bodySize":0},"response":{"status":200,"statusText":"OK","httpVersion":"http/1.1","headers":[],"cookies":[],"content":{"size":176,"mimeType":"text/html"},"redirectURL":"","headersSize":-1,"bodySize":-1,"_transferSize":0,"_error":null,"_fetchedViaServiceWorker":true,"_serviceWorkerResponseSource":"network"},"startedDateTime":"2027-01-08T14:55:00.475Z","time":49.69399999993129,"timings":{"blocked":3.3379999999688517,"dns":-1,"ssl":-1,"connect":-1,"send":0,"wait":36.78400000002781,"receive":9.571999999934633,"_blocked_queueing":1.0479999999688516,"_workerStart":-1,"_workerReady":-1,"_workerFetchStart":2.29,"_workerRespondWithSettled":37.72},"pageref":"page_2"},
{"_initiator":{"type":"script","stack":{"callFrames":[{"functionName":"onfetch","scriptId":"3","url":"http://shop.example/sw/sw.js","lineNumber":0,"columnNumber":29}]}},"_priority":"VeryHigh","_resourceType":"fetch","cache":{},"request":{"method":"GET","url":"http://shop.example/sw/","httpVersion":"HTTP/1.1","headers":[],"queryString":[],"cookies":[],"headersSize":630,"bodySize":0},"response":{"status":200,"statusText":"OK","httpVersion":"HTTP/1.1","headers":[],"cookies":[],"content":{"size":0,"mimeType":"text/html","compression":-187},"redirectURL":"","headersSize":246,"bodySize":187,"_transferSize":433,"_error":null,"_fetchedViaServiceWorker":false},"startedDateTime":"2027-01-08T14:55:00.480Z","time":30.272999999965577,"timings":{"blocked":3.2530000000086146,"dns":-1,"ssl":-1,"connect":-1,"send":0.2769999999999999,"wait":25.27900000001523,"receive":1.4639999999417341,"_blocked_queueing":2.2030000000086147,"_workerStart":-1,"_workerReady":-1,"_workerFetchStart":-1,"_workerRespondWithSettled":-1},"_connectionId":"1166","pageref":"page_2"},
{"_initiator":{"type":"script","stack":{"callFrames":[{"functionName":"onfetch","scriptId":"3","url":"http://shop.example/sw/sw.js","lineNumber":0,"columnNumber":29}]}},"_priority":"VeryHigh","_resourceType":"fetch","cache":{},"request":{"method":"GET","url":"http://shop.example/site.css","httpVersion":"HTTP/1.1","headers":[{"name":"Referer","value":"http://shop.example/sw/"}],"queryString":[],"cookies":[],"headersSize":514,"bodySize":0},"response":{"status":200,"statusText":"OK","httpVersion":"HTTP/1.1","headers":[],"cookies":[],"content":{"size":0,"mimeType":"text/css","compression":-31},"redirectURL":"","headersSize":245,"bodySize":31,"_transferSize":276,"_error":null,"_fetchedViaServiceWorker":false},"startedDateTime":"2027-01-08T14:55:00.547Z","time":308.3710000000792,"timings":{"blocked":1.7620000000471918,"dns":-1,"ssl":-1,"connect":-1,"send":0.18500000000000005,"wait":304.91399999997907,"receive":1.510000000052969,"_blocked_queueing":1.0620000000471919,"_workerStart":-1,"_workerReady":-1,"_workerFetchStart":-1,"_workerRespondWithSettled":-1},"_connectionId":"1166"},
{"_initiator":{"type":"parser","url":"http://shop.example/sw/","lineNumber":0},"_priority":"VeryHigh","_resourceType":"stylesheet","cache":{},"request":{"method":"GET","url":"http://shop.example/site.css","httpVersion":"http/1.1","headers":[{"name":"Referer","value":"http://shop.example/sw/"}],"queryString":[],"cookies":[],"headersSize":-1,"bodySize":0},"response":{"status":200,"statusText":"OK","httpVersion":"http/1.1","headers":[],"cookies":[],"content":{"size":20,"mimeType":"text/css"},"redirectURL":"","headersSize":-1,"bodySize":-1,"_transferSize":0,"_error":null,"_fetchedViaServiceWorker":true,"_serviceWorkerResponseSource":"network"},"startedDateTime":"2027-01-08T14:55:00.541Z","time":317.7939999999353,"timings":{"blocked":4.658999999933112,"dns":-1,"ssl":-1,"connect":-1,"send":0,"wait":312.7839999999789,"receive":0.3510000000233049,"_blocked_queueing":3.943999999933112,"_workerStart":0.01,"_workerReady":0.715,"_workerFetchStart":0.715,"_workerRespondWithSettled":311.186},"pageref":"page_2"},
{"_initiator":{"type":"parser","url":"http://shop.example/sw/","lineNumber":0},"_priority":"High","_resourceType":"script","cache":{},"request":{"method":"GET","url":"http://shop.example/a.js","httpVersion":"http/1.1","headers":[{"name":"Referer","value":"http://shop.example/sw/"}],"queryString":[],"cookies":[],"headersSize":-1,"bodySize":0},"response":{"status":200,"statusText":"OK","httpVersion":"http/1.1","headers":[],"cookies":[],"content":{"size":1,"mimeType":"text/javascript"},"redirectURL":"","headersSize":-1,"bodySize":-1,"_transferSize":0,"_error":null,"_fetchedViaServiceWorker":true,"_serviceWorkerResponseSource":"network"},"startedDateTime":"2027-01-08T14:55:00.543Z","time":121.46999999993113,"timings":{"blocked":6.655000000004628,"dns":-1,"ssl":-1,"connect":-1,"send":0,"wait":113.44999999996219,"receive":1.3649999999643114,"_blocked_queueing":5.9870000000046275,"_workerStart":0.003,"_workerReady":0.668,"_workerFetchStart":0.668,"_workerRespondWithSettled":113.136},"pageref":"page_2"},
{"_initiator":{"type":"script","stack":{"callFrames":[{"functionName":"onfetch","scriptId":"3","url":"http://shop.example/sw/sw.js","lineNumber":0,"columnNumber":29}]}},"_priority":"High","_resourceType":"fetch","cache":{},"request":{"method":"GET","url":"http://shop.example/a.js","httpVersion":"HTTP/1.1","headers":[{"name":"Referer","value":"http://shop.example/sw/"}],"queryString":[],"cookies":[],"headersSize":495,"bodySize":0},"response":{"status":200,"statusText":"OK","httpVersion":"HTTP/1.1","headers":[],"cookies":[],"content":{"size":0,"mimeType":"text/javascript","compression":-11},"redirectURL":"","headersSize":252,"bodySize":11,"_transferSize":263,"_error":null,"_fetchedViaServiceWorker":false},"startedDateTime":"2027-01-08T14:55:00.550Z","time":108.71299999996609,"timings":{"blocked":3.3199999999887804,"dns":-1,"ssl":-1,"connect":-1,"send":0.17400000000000004,"wait":103.79400000005079,"receive":1.4249999999265128,"_blocked_queueing":2.4359999999887805,"_workerStart":-1,"_workerReady":-1,"_workerFetchStart":-1,"_workerRespondWithSettled":-1},"_connectionId":"1177"},
{"_initiator":{"type":"parser","url":"http://shop.example/site.css","lineNumber":0},"_priority":"VeryHigh","_resourceType":"stylesheet","cache":{},"request":{"method":"GET","url":"http://shop.example/more.css","httpVersion":"http/1.1","headers":[{"name":"Referer","value":"http://shop.example/site.css"}],"queryString":[],"cookies":[],"headersSize":-1,"bodySize":0},"response":{"status":200,"statusText":"OK","httpVersion":"http/1.1","headers":[],"cookies":[],"content":{"size":13,"mimeType":"text/css"},"redirectURL":"","headersSize":-1,"bodySize":-1,"_transferSize":0,"_error":null,"_fetchedViaServiceWorker":true,"_serviceWorkerResponseSource":"network"},"startedDateTime":"2027-01-08T14:55:00.861Z","time":314.5190000000184,"timings":{"blocked":2.006000000034859,"dns":-1,"ssl":-1,"connect":-1,"send":0,"wait":311.90600000003815,"receive":0.6069999999454012,"_blocked_queueing":1.2470000000348591,"_workerStart":0.004,"_workerReady":0.759,"_workerFetchStart":0.759,"_workerRespondWithSettled":311.642},"pageref":"page_2"},
{"_initiator":{"type":"script","stack":{"callFrames":[{"functionName":"onfetch","scriptId":"3","url":"http://shop.example/sw/sw.js","lineNumber":0,"columnNumber":29}]}},"_priority":"VeryHigh","_resourceType":"fetch","cache":{},"request":{"method":"GET","url":"http://shop.example/more.css","httpVersion":"HTTP/1.1","headers":[{"name":"Referer","value":"http://shop.example/site.css"}],"queryString":[],"cookies":[],"headersSize":519,"bodySize":0},"response":{"status":200,"statusText":"OK","httpVersion":"HTTP/1.1","headers":[],"cookies":[],"content":{"size":0,"mimeType":"text/css","compression":-23},"redirectURL":"","headersSize":245,"bodySize":23,"_transferSize":268,"_error":null,"_fetchedViaServiceWorker":false},"startedDateTime":"2027-01-08T14:55:00.864Z","time":308.76100000000406,"timings":{"blocked":3.008000000048429,"dns":-1,"ssl":-1,"connect":-1,"send":0.137,"wait":303.7300000000562,"receive":1.885999999899468,"_blocked_queueing":1.8270000000484288,"_workerStart":-1,"_workerReady":-1,"_workerFetchStart":-1,"_workerRespondWithSettled":-1},"_connectionId":"1166"}
]}}
