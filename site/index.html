<!doctype html>
<html lang="en">
<head>
  <meta charset="utf-8">
  <meta name="viewport" content="width=device-width, initial-scale=1">
  <title>The Troll’s Rising Toll</title>
  <meta name="description" content="A logic puzzle. Work out the toll on every bridge from the ledgers of a river town.">
  <link rel="icon" href="icon.svg">
  %SCRIPTS%
  %STYLES%
</head>
<body></body>
</html>
