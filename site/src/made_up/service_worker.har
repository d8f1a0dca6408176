{"log":{"entries":[
{"startedDateTime":"2027-01-08T10:00:00.000Z","timings":{"wait":55,"receive":5},
 "_resourceType":"document","request":{"url":"https://shop.example/"},
 "response":{"_fetchedViaServiceWorker":true}},
{"startedDateTime":"2027-01-08T10:00:00.002Z","timings":{"wait":50},"_resourceType":"fetch",
 "request":{"url":"https://shop.example/"},"_initiator":{"url":"https://shop.example/sw.js"}},
{"startedDateTime":"2027-01-08T10:00:00.070Z","timings":{"wait":1000},"_resourceType":"stylesheet",
 "request":{"url":"https://shop.example/site.css"},"_initiator":{"url":"https://shop.example/"}}]}}
