{"log":{"entries":[
{"startedDateTime":"2027-01-08T10:00:00.000Z","timings":{"wait":50},
 "request":{"url":"http://shop.example/"}},
{"startedDateTime":"2027-01-08T10:00:00.060Z","timings":{"wait":140},
 "request":{"url":"http://shop.example/monitor.js"},"_initiator":{"url":"http://shop.example/"}},
{"startedDateTime":"2027-01-08T10:00:00.060Z","timings":{"wait":200},
 "request":{"url":"http://shop.example/app.js"},"_initiator":{"url":"http://shop.example/"}},
{"startedDateTime":"2027-01-08T10:00:00.270Z","timings":{"wait":830},
 "request":{"url":"http://shop.example/products.json"},"_initiator":{"type":"script","stack":
  {"callFrames":[{"functionName":"window.fetch","url":"http://shop.example/monitor.js"},
   {"functionName":"","url":"http://shop.example/app.js"}]}}}]}}
