<!doctype html>
<html lang="en">
<head>
  <meta charset="utf-8">
  <meta name="viewport" content="width=device-width, initial-scale=1">
  <title>Chasing Perfect Weather</title>
  <meta name="description" content="Light up the days you would love in several towns, and thread a year of travel through the best of them.">
  %SCRIPTS%
  %STYLES%
</head>
<body></body>
</html>
