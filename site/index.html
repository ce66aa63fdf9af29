<!doctype html>
<html lang="en">
<head>
  <meta charset="utf-8">
  <meta name="viewport" content="width=device-width, initial-scale=1">
  <title>Handshakes Back Through Time</title>
  <meta name="description" content="See a family's lives as passing trains, and find the fewest hands that could have carried a story across the centuries.">
  <link rel="icon" href="/parcel.svg">
  %SCRIPTS%
  %STYLES%
</head>
<body></body>
</html>
