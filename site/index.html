<!doctype html>
<html lang="en" class="dark">
<head>
  <meta charset="utf-8">
  <meta name="viewport" content="width=device-width, initial-scale=1">
  <meta name="theme-color" content="#0a1026">
  <meta name="description" content="A sleeping car attendant's guide to wake-up knocks, breakfasts and bedding.">
  <link rel="icon" href="moon.svg">
  <title>Night Train Wake-Up Round</title>
  %SCRIPTS%
  %STYLES%
</head>
<body></body>
</html>
