<!doctype html>
<html lang="en">
<head>
  <meta charset="utf-8">
  <meta name="viewport" content="width=device-width, initial-scale=1">
  <meta name="description" content="Throw a fresh tomato into a market pyramid, so that it knocks out a bad one and takes its place.">
  <link rel="icon" href="/icon.svg">
  <title>Swap the Bruised Tomato</title>
  %SCRIPTS%
  %STYLES%
</head>
<body></body>
</html>
