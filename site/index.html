<!doctype html>
<html lang="en">
<head>
  <meta charset="utf-8">
  <meta name="viewport" content="width=device-width, initial-scale=1">
  <meta name="description" content="Guide a towering festival wagon by calling to the thousand who haul it.">
  <title>A Thousand on the Ropes</title>
  %SCRIPTS%
  %STYLES%
</head>
<body></body>
</html>
