<!DOCTYPE html>
<html>
  <head>
    <style>
      h1 { font-family: Helvetica, Arial, sans-serif; color: #1a1a2e }
      p { font-family: Helvetica, Arial, sans-serif; color: #51545e }
      .button { background-color: #3869d4; color: #ffffff }
    </style>
    <style data-keep>
      .button:hover { background-color: #1a1a2e }
    </style>
  </head>
  <body>
    <h1>Welcome, {{name}}</h1>
    <p><a class="button" href="{{link}}">Get started</a></p>
  </body>
</html>
