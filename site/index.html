<!doctype html>
<html lang="en" class="dark">
<head>
  <meta charset="utf-8">
  <meta name="viewport" content="width=device-width, initial-scale=1">
  <meta name="theme-color" content="#0a1026">
  <title>Night Train Wake-Up Round</title>
  %SCRIPTS%
  %STYLES%
</head>
<body></body>
</html>
