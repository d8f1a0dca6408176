{"log":{"entries":[
{"startedDateTime":"2027-01-08T10:00:00.000Z","timings":{"wait":50},
 "request":{"url":"http://shop.example/"}},
{"startedDateTime":"2027-01-08T10:00:00.060Z","timings":{"wait":240},
 "request":{"url":"http://shop.example/app.js"},"_initiator":{"url":"http://shop.example/"}},
{"startedDateTime":"2027-01-08T10:00:00.310Z","timings":{"blocked":301,"wait":300},
 "request":{"url":"http://api.example/cart"},"_initiator":{"url":"http://shop.example/app.js"}},
{"startedDateTime":"2027-01-08T10:00:00.311Z","timings":{"wait":300},"_resourceType":"preflight",
 "request":{"method":"OPTIONS","url":"http://api.example/cart"},
 "_initiator":{"type":"preflight","url":"http://api.example/cart"}}]}}
