<!doctype html>
<html lang="en-GB" class="dark">
<head>
  <meta charset="utf-8">
  <meta name="viewport" content="width=device-width, initial-scale=1">
  <title>Seen From Your Seat</title>
  %SCRIPTS%
  %STYLES%
</head>
<body></body>
</html>
