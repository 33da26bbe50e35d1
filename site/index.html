<!doctype html>
<html lang="en">
<head>
  <meta charset="utf-8">
  <meta name="viewport" content="width=device-width, initial-scale=1">
  <title>Will the Sofa Fit</title>
  <meta name="description" content="Draw your hallway, enter the sofa, and search for a way to carry it in.">
  %SCRIPTS%
  %STYLES%
</head>
<body></body>
</html>
