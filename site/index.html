<!doctype html>
<html lang="en">
<head>
  <meta charset="utf-8">
  <meta name="viewport" content="width=device-width, initial-scale=1">
  <title>Recut the Checked Tweed</title>
  <meta name="description" content="Cut an awkward piece of checked cloth into very few parts that sew into a square, with the pattern running unbroken.">
  <link rel="icon" href="icon.svg">
  %SCRIPTS%
  %STYLES%
</head>
<body></body>
</html>
