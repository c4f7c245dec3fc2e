<!doctype html>
<html lang="en">
<head>
  <meta charset="utf-8">
  <meta name="viewport" content="width=device-width, initial-scale=1">
  <title>Get My Folder Back</title>
  <link rel="icon" href="/folder.svg">
  %SCRIPTS%
  %STYLES%
</head>
<body></body>
</html>
