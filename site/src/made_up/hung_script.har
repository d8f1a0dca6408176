{"log":{"entries":[
{"startedDateTime":"2027-01-08T10:00:00.000Z","timings":{"wait":50},"_resourceType":"document",
 "request":{"url":"http://shop.example/"}},
{"startedDateTime":"2027-01-08T10:00:00.060Z","timings":{"wait":140},"_resourceType":"stylesheet",
 "request":{"url":"http://shop.example/site.css"},"_initiator":{"url":"http://shop.example/"}},
{"startedDateTime":"2027-01-08T10:00:00.060Z","time":3000,"_resourceType":"script","_priority":"High",
 "timings":{"blocked":3000,"dns":-1,"connect":-1,"send":0,"wait":0,"receive":0,"_blocked_queueing":3},
 "request":{"url":"http://tags.example/tag.js"},"_initiator":{"url":"http://shop.example/"},
 "response":{"status":0,"_error":"net::ERR_EMPTY_RESPONSE"}}]}}
