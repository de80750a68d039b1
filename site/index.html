<!doctype html>
<html lang="en">
<head>
  <meta charset="utf-8">
  <meta name="viewport" content="width=device-width, initial-scale=1">
  <title>The Ribbon Drop</title>
  <meta name="description" content="A toy theater. Wrap a wooden acrobat in red ribbon, and let her go.">
  <meta name="theme-color" content="#110b1d">
  <link rel="icon" href="/icon.svg">
  %SCRIPTS%
  %STYLES%
</head>
<body></body>
</html>
