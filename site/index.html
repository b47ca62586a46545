<!doctype html>
<html lang="en">
<head>
  <meta charset="utf-8">
  <meta name="viewport" content="width=device-width, initial-scale=1">
  <title>Which Face Is Nearer</title>
  <meta name="description" content="Watch wire shapes flip in your mind, and measure how much perspective it takes to overcome your favorite reading.">
  <link rel="icon" href="/icon.svg">
  %SCRIPTS%
  %STYLES%
</head>
<body></body>
</html>
