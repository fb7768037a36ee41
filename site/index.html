<!doctype html>
<html lang="en">
<head>
  <meta charset="utf-8">
  <meta name="viewport" content="width=device-width, initial-scale=1">
  <title>A Nursery in Every Leaf</title>
  <meta name="description" content="Tend the tiny pools on a rainforest branch where a mother frog raises her tadpoles.">
  %SCRIPTS%
  %STYLES%
</head>
<body></body>
</html>
