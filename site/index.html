<!doctype html>
<html lang="en">
<head>
  <meta charset="utf-8">
  <meta name="viewport" content="width=device-width, initial-scale=1">
  <title>Curved Video Wall Builder</title>
  <meta name="description" content="Plan a curved wall of display tiles, and get its floor marks, cabling, pixel map and rental list.">
  %SCRIPTS%
  %STYLES%
</head>
<body></body>
</html>
