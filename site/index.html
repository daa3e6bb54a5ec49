<!doctype html>
<html lang="en">
<head>
  <meta charset="utf-8">
  <meta name="viewport" content="width=device-width, initial-scale=1">
  <title>Shimmering Bronze Pairs</title>
  <meta name="description" content="Strike and damp paired bronze keys while a partner weaves the other half of the melody.">
  %SCRIPTS%
  %STYLES%
</head>
<body></body>
</html>
