<!doctype html>
<html lang="en">
<head>
  <meta charset="utf-8">
  <meta name="viewport" content="width=device-width, initial-scale=1">
  <meta name="description" content="Box the figures in old group pictures, record who says each one is, and see which identifications can’t all be right.">
  <link rel="icon" href="/icon.svg">
  <title>Names for Old Photographs</title>
  %SCRIPTS%
  %STYLES%
</head>
<body></body>
</html>
