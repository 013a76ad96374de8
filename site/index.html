<!doctype html>
<html lang="en">
<head>
  <meta charset="utf-8">
  <meta name="viewport" content="width=device-width, initial-scale=1, maximum-scale=1">
  <meta name="description" content="Lean and circle through a swaying thicket to find insects whose camouflage is perfect from only one point of view.">
  <meta name="theme-color" content="#0b1810">
  <link rel="icon" href="/leaf.svg">
  <title>The Leaf That Walks</title>
  %SCRIPTS%
  %STYLES%
</head>
<body></body>
</html>
