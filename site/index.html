<!doctype html>
<html lang="en">
<head>
  <meta charset="utf-8">
  <meta name="viewport" content="width=device-width, initial-scale=1">
  <title>Every Third Suitcase</title>
  <meta name="description" content="A word puzzle on a baggage carousel. Letter thirteen suitcases so that every tired traveler reads a word.">
  <link rel="icon" href="/icon.svg">
  %SCRIPTS%
  %STYLES%
</head>
<body></body>
</html>
