<!doctype html>
<html lang="en">
<head>
  <meta charset="utf-8">
  <meta name="viewport" content="width=device-width, initial-scale=1">
  <title>Page Load Waterfall</title>
  <meta name="description" content="See why each of a page's downloads waited, and preview the load without a file.">
  %SCRIPTS%
  %STYLES%
</head>
<body></body>
</html>
