<!doctype html>
<html lang="en">
<head>
  <meta charset="utf-8">
  <!-- This counts only until the page starts. Then Viewport, in src/zoom.stet, replaces it. -->
  <meta name="viewport" content="width=device-width, initial-scale=1">
  <title>The Last Gibbon Over</title>
  <meta name="description" content="Send a gibbon family across a gap, using each leap to set the branches swinging for the next.">
  <meta name="theme-color" content="#12302f">
  <link rel="icon" href="/icon.svg">
  %SCRIPTS%
  %STYLES%
</head>
<body></body>
</html>
