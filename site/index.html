<!doctype html>
<html lang="en">
<head>
  <meta charset="utf-8">
  <meta name="viewport" content="width=device-width, initial-scale=1">
  <meta name="description" content="Roll a teddy bear through a house, and mend each tear with a fabric that changes how he lands.">
  <link rel="icon" href="/icon.svg">
  <title>The Patchwork Tumble</title>
  %SCRIPTS%
  %STYLES%
</head>
<body></body>
</html>
