<!doctype html>
<html lang="en">
<head>
  <meta charset="utf-8">
  <meta name="viewport" content="width=device-width, initial-scale=1">
  <title>You Can Let Go Now</title>
  <meta name="description" content="Hold a wobbly wardrobe while your silent partner adds braces, and let go at the first moment it can stand alone.">
  <link rel="icon" href="/icon.svg">
  %SCRIPTS%
  %STYLES%
</head>
<body></body>
</html>
