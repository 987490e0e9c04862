<!doctype html>
<html lang="en">
<head>
  <meta charset="utf-8">
  <meta name="viewport" content="width=device-width, initial-scale=1">
  <title>Garbled Accent Repair</title>
  <meta name="description" content="Finds which wrong conversions scrambled each cell of a list, and undoes them in layers.">
  %SCRIPTS%
  %STYLES%
</head>
<body></body>
</html>
