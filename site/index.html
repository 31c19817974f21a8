<!doctype html>
<html lang="en">
<head>
  <meta charset="utf-8">
  <meta name="viewport" content="width=device-width, initial-scale=1">
  <title>The Ironing Board Surfs</title>
  <meta name="description" content="Strap bottles, trays and a sliding iron to an ironing board, and see if it can catch a wave by itself.">
  %SCRIPTS%
  %STYLES%
</head>
<body></body>
</html>
