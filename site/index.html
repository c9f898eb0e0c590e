<!doctype html>
<html lang="en">
<head>
  <meta charset="utf-8">
  <meta name="viewport" content="width=device-width, initial-scale=1">
  <title>Mice in the Oranges</title>
  <meta name="description" content="Nestle hollow oranges into a market pyramid for a village of mice, while shoppers buy fruit from the bottom.">
  <link rel="icon" href="/icon.svg">
  %SCRIPTS%
  %STYLES%
</head>
<body></body>
</html>
