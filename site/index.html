<!doctype html>
<html lang="en">
<head>
  <meta charset="utf-8">
  <meta name="viewport" content="width=device-width, initial-scale=1">
  <title>Four Bars, Many Motions</title>
  <meta name="description" content="Stretch the links of a four-bar linkage, guess whether it will spin, rock or jam, and crank it to find out.">
  %SCRIPTS%
  %STYLES%
</head>
<body></body>
</html>
