<!doctype html>
<html lang="en">
<head>
  <meta charset="utf-8">
  <meta name="viewport" content="width=device-width, initial-scale=1">
  <title>The Newest Patch</title>
  <meta name="description" content="A memory game. Find the newest patch on a family quilt that is resewn after every birth.">
  <meta name="theme-color" content="#23393f">
  <link rel="icon" href="/icon.svg">
  %SCRIPTS%
  %STYLES%
</head>
<body></body>
</html>
