<!doctype html>
<html lang="en">
<head>
  <meta charset="utf-8">
  <meta name="viewport" content="width=device-width, initial-scale=1">
  <title>Pylon Bolt Guide</title>
  <meta name="description" content="A bolt-by-bolt tightening guide for the ring joints of a cable car pylon.">
  %SCRIPTS%
  %STYLES%
</head>
<body></body>
</html>
