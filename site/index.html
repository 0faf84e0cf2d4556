<!doctype html>
<html lang="en">
<head>
  <meta charset="utf-8">
  <meta name="viewport" content="width=device-width, initial-scale=1">
  <title>Landing Ellipse Placer</title>
  <meta name="description" content="Slide and turn a lander's oval over invented terrain, and weigh its hazards against the drive to science.">
  <link rel="icon" href="icon.svg">
  %SCRIPTS%
  %STYLES%
</head>
<body></body>
</html>
