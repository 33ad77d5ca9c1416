<html>
<body>
  <table>
    <tr><td class="header"><h1 class="title">Thanks for your order</h1></td></tr>
    <tr><td>
      <p class="intro">It's on its way.</p>
      <p class="total muted">Total: $42</p>
      <a class="button" href="#">Track it</a>
    </td></tr>
    <tr><td class="footer"><p class="intro muted">You can reply to this message.</p></td></tr>
  </table>
</body>
</html>
