<!doctype html>
<html lang="en">
<head>
  <meta charset="utf-8">
  <meta name="viewport" content="width=device-width, initial-scale=1">
  <title>Room in the Pen</title>
  <meta name="description" content="How much comfortable water the salmon in a pen had left, hour by hour through a summer.">
  %SCRIPTS%
  %STYLES%
</head>
<body></body>
</html>
