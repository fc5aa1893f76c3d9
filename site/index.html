<!doctype html>
<html lang="en">
<head>
  <meta charset="utf-8">
  <meta name="viewport" content="width=device-width, initial-scale=1">
  <title>Isobars by Hand</title>
  <meta name="description" content="Pencil isobars among scattered weather reports, and have each line checked against the stations on either side of it.">
  %SCRIPTS%
  %STYLES%
</head>
<body></body>
</html>
