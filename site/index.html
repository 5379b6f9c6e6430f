<!doctype html>
<html lang="en">
<head>
  <meta charset="utf-8">
  <meta name="viewport" content="width=device-width, initial-scale=1, interactive-widget=resizes-content">
  <title>Phones, Chat or Email</title>
  <meta name="description" content="Divide a help desk among phones, chat and email hour by hour, and see what moving one person does to the wait.">
  %SCRIPTS%
  %STYLES%
</head>
<body></body>
</html>
