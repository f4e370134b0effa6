<!doctype html>
<html lang="en">
<head>
  <meta charset="utf-8">
  <meta name="viewport" content="width=device-width, initial-scale=1">
  <meta name="description" content="A mobile welder's dashboard that shares each day's driving fairly among its stops, and shows what each job paid for the hours that it really took.">
  <title>What Each Job Really Paid</title>
  %SCRIPTS%
  %STYLES%
</head>
<body></body>
</html>
