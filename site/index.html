<!doctype html>
<html lang="en">
<head>
  <meta charset="utf-8">
  <meta name="viewport" content="width=device-width, initial-scale=1">
  <meta name="description" content="A row counter for knitting instructions that overlap.">
  <title>At the Same Time</title>
  <link rel="icon" href="icon.png">
  %SCRIPTS%
  %STYLES%
</head>
<body></body>
</html>
