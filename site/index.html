<!doctype html>
<html lang="en">
<head>
  <meta charset="utf-8">
  <meta name="viewport" content="width=device-width, initial-scale=1">
  <title>The Traveling Slit</title>
  <meta name="description" content="Scrub through a few milliseconds inside an old camera, and see how two racing curtains cause dark edges, leaning wheels and half-lit flash pictures.">
  <link rel="icon" href="/icon.svg">
  %SCRIPTS%
  %STYLES%
</head>
<body></body>
</html>
