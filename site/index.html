<!doctype html>
<html lang="en">
<head>
  <meta charset="utf-8">
  <meta name="viewport" content="width=device-width, initial-scale=1">
  <title>The Kaleidoscope That Lags</title>
  <meta name="description" content="Draw between mirrors, then make one slow, and watch the pattern ripple outward.">
  <meta name="theme-color" content="#131226">
  <link rel="icon" href="icon.svg">
  %SCRIPTS%
  %STYLES%
</head>
<body></body>
</html>
