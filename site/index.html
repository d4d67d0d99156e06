<!doctype html>
<html lang="en">
<head>
  <meta charset="utf-8">
  <meta name="viewport" content="width=device-width, initial-scale=1">
  <title>The Map Cracks Into Hexagons</title>
  <meta name="description" content="Paint a map, and cool it into hexagonal columns that give each province land in proportion to its people.">
  <link rel="icon" href="/icon.svg">
  %SCRIPTS%
  %STYLES%
</head>
<body></body>
</html>
