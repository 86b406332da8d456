<!doctype html>
<html lang="en">
<head>
  <meta charset="utf-8">
  <meta name="viewport" content="width=device-width, initial-scale=1">
  <meta name="description" content="Spread and pinch a pair of rails so that a double cone seems to climb a hill, while its center quietly descends.">
  <title>The Road That Rolls Uphill</title>
  %SCRIPTS%
  %STYLES%
</head>
<body></body>
</html>
