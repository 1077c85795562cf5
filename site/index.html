<!doctype html>
<html lang="en">
<head>
  <meta charset="utf-8">
  <meta name="viewport" content="width=device-width, initial-scale=1">
  <meta name="description" content="Drag a sales payout curve, and see its cost and who would profit by holding a deal.">
  <title>Commission Curve Designer</title>
  %SCRIPTS%
  %STYLES%
</head>
<body></body>
</html>
