<!doctype html>
<html lang="en">
<head>
  <meta charset="utf-8">
  <meta name="viewport" content="width=device-width, initial-scale=1">
  <meta name="description" content="Tap a call and an answer for two water striders, and their crossing ripples draft a lace rosette.">
  <meta name="theme-color" content="#091a31">
  <link rel="icon" href="/icon.svg">
  <title>Where Two Ripples Meet</title>
  %SCRIPTS%
  %STYLES%
</head>
<body></body>
</html>
