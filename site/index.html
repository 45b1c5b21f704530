<!doctype html>
<html lang="en">
<head>
  <meta charset="utf-8">
  <meta name="viewport" content="width=device-width, initial-scale=1">
  <title>Back of the Book Index</title>
  <meta name="description" content="Check, rearrange and shorten the index of a book without losing a page.">
  %SCRIPTS%
  %STYLES%
</head>
<body></body>
</html>
