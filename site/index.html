<!doctype html>
<html lang="en">
<head>
  <meta charset="utf-8">
  <meta name="viewport" content="width=device-width, initial-scale=1">
  <title>The Window Seat</title>
  <meta name="description" content="Gaze from a train on an endless line, whose bridges, tunnels and towns all follow from the land.">
  %SCRIPTS%
  %STYLES%
</head>
<body></body>
</html>
