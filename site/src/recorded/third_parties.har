{"log":{"version":"1.2","creator":{"name":"WebInspector","version":"537.36"},"pages":[{"startedDateTime":"2027-01-08T14:55:14.201Z","id":"page_5","title":"http://shop.example/api/","pageTimings":{"onContentLoad":1573.082999999997,"onLoad":1575.1599999999826}}],"entries":[
{"_initiator":{"type":"other"},"_priority":"VeryHigh","_resourceType":"document","cache":{},"request":{"method":"GET","url":"http://shop.example/api/","httpVersion":"HTTP/1.1","headers":[],"queryString":[],"cookies":[],"headersSize":647,"bodySize":0},"response":{"status":200,"statusText":"OK","httpVersion":"HTTP/1.1","headers":[],"cookies":[],"content":{"size":168,"mimeType":"text/html","compression":-11},"redirectURL":"","headersSize":246,"bodySize":179,"_transferSize":425,"_error":null,"_fetchedViaServiceWorker":false},"startedDateTime":"2027-01-08T14:55:14.198Z","time":30.378999999925327,"timings":{"blocked":4.106000000022112,"dns":-1,"ssl":-1,"connect":-1,"send":0.20099999999999985,"wait":23.896000000053807,"receive":2.1759999998494095,"_blocked_queueing":2.7380000000221116,"_workerStart":-1,"_workerReady":-1,"_workerFetchStart":-1,"_workerRespondWithSettled":-1},"_connectionId":"1166","pageref":"page_5"},
{"_initiator":{"type":"parser","url":"http://shop.example/api/","lineNumber":0},"_priority":"High","_resourceType":"script","cache":{},"request":{"method":"GET","url":"http://shop.example/monitor.js","httpVersion":"HTTP/1.1","headers":[{"name":"Referer","value":"http://shop.example/api/"}],"queryString":[],"cookies":[],"headersSize":503,"bodySize":0},"response":{"status":200,"statusText":"OK","httpVersion":"HTTP/1.1","headers":[],"cookies":[],"content":{"size":42,"mimeType":"text/javascript","compression":-11},"redirectURL":"","headersSize":252,"bodySize":53,"_transferSize":305,"_error":null,"_fetchedViaServiceWorker":false},"startedDateTime":"2027-01-08T14:55:14.248Z","time":73.54499999996733,"timings":{"blocked":11.308999999990883,"dns":-1,"ssl":-1,"connect":-1,"send":0.1120000000000001,"wait":59.70199999995232,"receive":2.422000000024127,"_blocked_queueing":8.423999999990883,"_workerStart":-1,"_workerReady":-1,"_workerFetchStart":-1,"_workerRespondWithSettled":-1},"_connectionId":"1166","pageref":"page_5"},
{"_initiator":{"type":"parser","url":"http://shop.example/api/","lineNumber":0},"_priority":"High","_resourceType":"script","cache":{},"request":{"method":"GET","url":"http://shop.example/app.js","httpVersion":"HTTP/1.1","headers":[{"name":"Referer","value":"http://shop.example/api/"}],"queryString":[],"cookies":[],"headersSize":499,"bodySize":0},"response":{"status":200,"statusText":"OK","httpVersion":"HTTP/1.1","headers":[],"cookies":[],"content":{"size":105,"mimeType":"text/javascript","compression":-11},"redirectURL":"","headersSize":252,"bodySize":116,"_transferSize":368,"_error":null,"_fetchedViaServiceWorker":false},"startedDateTime":"2027-01-08T14:55:14.251Z","time":122.27399999994759,"timings":{"blocked":8.876999999965468,"dns":-1,"ssl":-1,"connect":-1,"send":0.05699999999999994,"wait":109.54800000000631,"receive":3.7919999999758147,"_blocked_queueing":6.767999999965468,"_workerStart":-1,"_workerReady":-1,"_workerFetchStart":-1,"_workerRespondWithSettled":-1},"_connectionId":"1177","pageref":"page_5"},
{"_initiator":{"type":"parser","url":"http://shop.example/api/","lineNumber":0},"_priority":"High","_resourceType":"script","cache":{},"request":{"method":"GET","url":"http://api.example/tag.js","httpVersion":"","headers":[{"name":"Referer","value":"http://shop.example/"}],"queryString":[],"cookies":[],"headersSize":-1,"bodySize":0},"response":{"status":0,"statusText":"","httpVersion":"","headers":[],"cookies":[],"content":{"size":0,"mimeType":"x-unknown"},"redirectURL":"","headersSize":-1,"bodySize":-1,"_transferSize":0,"_error":"net::ERR_EMPTY_RESPONSE","_fetchedViaServiceWorker":false},"startedDateTime":"2027-01-08T14:55:14.251Z","time":1520.8679999999504,"timings":{"blocked":1520.8679999999504,"dns":-1,"ssl":-1,"connect":-1,"send":0,"wait":0,"receive":0,"_blocked_queueing":7.025999999996202},"pageref":"page_5"},
{"_initiator":{"type":"script","stack":{"callFrames":[{"functionName":"window.fetch","scriptId":"17","url":"http://shop.example/monitor.js","lineNumber":0,"columnNumber":35},{"functionName":"","scriptId":"18","url":"http://shop.example/app.js","lineNumber":0,"columnNumber":0}]}},"_priority":"High","_resourceType":"fetch","cache":{},"request":{"method":"GET","url":"http://shop.example/a.js","httpVersion":"HTTP/1.1","headers":[{"name":"Referer","value":"http://shop.example/api/"}],"queryString":[],"cookies":[],"headersSize":493,"bodySize":0},"response":{"status":200,"statusText":"OK","httpVersion":"HTTP/1.1","headers":[],"cookies":[],"content":{"size":1,"mimeType":"text/javascript","compression":-10},"redirectURL":"","headersSize":252,"bodySize":11,"_transferSize":263,"_error":null,"_fetchedViaServiceWorker":false},"startedDateTime":"2027-01-08T14:55:14.377Z","time":115.94799999988936,"timings":{"blocked":9.17099999989762,"dns":-1,"ssl":-1,"connect":-1,"send":0.14200000000000035,"wait":102.15800000004009,"receive":4.4769999999516585,"_blocked_queueing":3.86799999989762,"_workerStart":-1,"_workerReady":-1,"_workerFetchStart":-1,"_workerRespondWithSettled":-1},"_connectionId":"1177","pageref":"page_5"},
{"_initiator":{"type":"script","stack":{"callFrames":[{"functionName":"window.fetch","scriptId":"17","url":"http://shop.example/monitor.js","lineNumber":0,"columnNumber":35},{"functionName":"","scriptId":"18","url":"http://shop.example/app.js","lineNumber":0,"columnNumber":49}]}},"_priority":"High","_resourceType":"fetch","cache":{},"request":{"method":"GET","url":"http://api.example/cart","httpVersion":"HTTP/1.1","headers":[{"name":"Referer","value":"http://shop.example/"}],"queryString":[],"cookies":[],"headersSize":527,"bodySize":0},"response":{"status":200,"statusText":"OK","httpVersion":"HTTP/1.1","headers":[],"cookies":[],"content":{"size":1,"mimeType":"text/plain","compression":-10},"redirectURL":"","headersSize":247,"bodySize":11,"_transferSize":258,"_error":null,"_fetchedViaServiceWorker":false},"startedDateTime":"2027-01-08T14:55:14.378Z","time":432.56299999998936,"timings":{"blocked":214.44900000003759,"dns":0.05700000000000005,"ssl":-1,"connect":1.6219999999999999,"send":2.308,"wait":207.11600000003142,"receive":7.0109999999203865,"_blocked_queueing":213.8720000000376,"_workerStart":-1,"_workerReady":-1,"_workerFetchStart":-1,"_workerRespondWithSettled":-1},"_connectionId":"1546","pageref":"page_5"},
{"_initiator":{"type":"script","stack":{"callFrames":[{"functionName":"window.fetch","scriptId":"17","url":"http://shop.example/monitor.js","lineNumber":0,"columnNumber":35},{"functionName":"","scriptId":"18","url":"http://shop.example/app.js","lineNumber":0,"columnNumber":49}]}},"_priority":"High","_resourceType":"fetch","cache":{},"request":{"method":"GET","url":"http://api.example/refused","httpVersion":"","headers":[{"name":"Referer","value":"http://shop.example/"}],"queryString":[],"cookies":[],"headersSize":-1,"bodySize":0},"response":{"status":0,"statusText":"","httpVersion":"","headers":[],"cookies":[],"content":{"size":0,"mimeType":"x-unknown"},"redirectURL":"","headersSize":-1,"bodySize":-1,"_transferSize":0,"_error":"net::ERR_FAILED","_fetchedViaServiceWorker":false},"startedDateTime":"2027-01-08T14:55:14.378Z","time":221.18000000000393,"timings":{"blocked":221.18000000000393,"dns":-1,"ssl":-1,"connect":-1,"send":0,"wait":0,"receive":0,"_blocked_queueing":-1},"pageref":"page_5"},
{"_initiator":{"type":"preflight","url":"http://api.example/cart","requestId":"6049.32"},"_priority":"High","_resourceType":"preflight","cache":{},"request":{"method":"OPTIONS","url":"http://api.example/cart","httpVersion":"HTTP/1.1","headers":[{"name":"Referer","value":"http://shop.example/"}],"queryString":[],"cookies":[],"headersSize":493,"bodySize":0},"response":{"status":200,"statusText":"OK","httpVersion":"HTTP/1.1","headers":[],"cookies":[],"content":{"size":0,"mimeType":"text/plain","compression":247},"redirectURL":"","headersSize":247,"bodySize":-247,"_transferSize":0,"_error":null,"_fetchedViaServiceWorker":false},"startedDateTime":"2027-01-08T14:55:14.384Z","time":208.75499999998155,"timings":{"blocked":-0.775,"dns":0.08399999999999999,"ssl":-1,"connect":3.673,"send":1.3199999999999998,"wait":202.40800000000476,"receive":1.2699999999767897,"_blocked_queueing":-1,"_workerStart":-1,"_workerReady":-1,"_workerFetchStart":-1,"_workerRespondWithSettled":-1},"_connectionId":"1527","pageref":"page_5"},
{"_initiator":{"type":"preflight","url":"http://api.example/refused","requestId":"6049.33"},"_priority":"High","_resourceType":"preflight","cache":{},"request":{"method":"OPTIONS","url":"http://api.example/refused","httpVersion":"HTTP/1.1","headers":[{"name":"Referer","value":"http://shop.example/"}],"queryString":[],"cookies":[],"headersSize":496,"bodySize":0},"response":{"status":200,"statusText":"OK","httpVersion":"HTTP/1.1","headers":[],"cookies":[],"content":{"size":0,"mimeType":"text/plain","compression":182},"redirectURL":"","headersSize":182,"bodySize":-182,"_transferSize":0,"_error":null,"_fetchedViaServiceWorker":false},"startedDateTime":"2027-01-08T14:55:14.386Z","time":210.24700000005976,"timings":{"blocked":-0.8200000000000001,"dns":0.031,"ssl":-1,"connect":1.784,"send":1.5870000000000002,"wait":205.41400000003472,"receive":1.4310000000250511,"_blocked_queueing":-1,"_workerStart":-1,"_workerReady":-1,"_workerFetchStart":-1,"_workerRespondWithSettled":-1},"_connectionId":"1533","pageref":"page_5"}
]}}
