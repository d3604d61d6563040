<!doctype html>
<html lang="en">
<head>
  <meta charset="utf-8">
  <meta name="viewport" content="width=device-width, initial-scale=1">
  <title>Balance the Sea Carousel</title>
  <meta name="description" content="A puzzle: seat crabs, squid and whales so that a three-deck carousel neither pulls nor rocks.">
  <meta name="theme-color" content="#0c1533">
  <link rel="icon" href="/icon.svg" type="image/svg+xml">
  %SCRIPTS%
  %STYLES%
</head>
<body></body>
</html>
