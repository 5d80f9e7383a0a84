<!doctype html>
<html lang="en">
<head>
  <meta charset="utf-8">
  <meta name="viewport" content="width=device-width, initial-scale=1">
  <title>Ants Edit Your Drawing</title>
  <meta name="description" content="Draw in scent, and a colony of ants retraces the picture and cuts its corners.">
  %SCRIPTS%
  %STYLES%
</head>
<body></body>
</html>
