<!doctype html>
<html lang="en">
<head>
  <meta charset="utf-8">
  <meta name="viewport" content="width=device-width, initial-scale=1">
  <title>The Step That Woke You</title>
  <meta name="description" content="Race three sleepwalkers down a dreamlike stair, and when you lose, find the exact move that woke you.">
  <meta name="theme-color" content="#11103a">
  <link rel="icon" href="/moon.svg">
  %SCRIPTS%
  %STYLES%
</head>
<body></body>
</html>
