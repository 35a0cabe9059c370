<!doctype html>
<html lang="en">
<head>
  <meta charset="utf-8">
  <meta name="viewport" content="width=device-width, initial-scale=1">
  <title>Where to Put the Hook</title>
  <meta name="description" content="A balance drill: place the hook over an uneven load, estimate the pull in two slings, and see how it hangs.">
  <link rel="icon" href="/hook.svg">
  %SCRIPTS%
  %STYLES%
</head>
<body></body>
</html>
