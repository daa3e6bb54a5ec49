<!doctype html>
<html lang="en">
<head>
  <meta charset="utf-8">
  <meta name="viewport" content="width=device-width, initial-scale=1">
  <title>Shimmering Bronze Pairs</title>
  <meta name="description" content="Strike and damp paired bronze keys while a partner weaves the other half of the melody.">
  <meta name="theme-color" content="#0c0f16">
  <link rel="icon" href="icon.svg">
  %SCRIPTS%
  %STYLES%
</head>
<body></body>
</html>
