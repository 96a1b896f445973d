<!doctype html>
<html lang="en">
<head>
  <meta charset="utf-8">
  <meta name="viewport" content="width=device-width, initial-scale=1">
  <title>Threads That Slide in Pitch</title>
  <meta name="description" content="Stretch fans of straight threads across a score, pin chords on them, and hear each thread as a sliding string.">
  <link rel="icon" href="/icon.svg">
  %SCRIPTS%
  %STYLES%
</head>
<body></body>
</html>
