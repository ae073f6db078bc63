<!doctype html>
<html lang="en">
<head>
  <meta charset="utf-8">
  <meta name="viewport" content="width=device-width, initial-scale=1">
  <title>Who Inherits Without a Will</title>
  <meta name="description" content="An estate interview that divides an inheritance into exact shares, with reasons.">
  %SCRIPTS%
  %STYLES%
</head>
<body></body>
</html>
