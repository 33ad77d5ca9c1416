#!/bin/sh
# Runs the built program, $PROGRAM, with the real Python module, on real files.
set -eu

echo '.a { color: red } .b { color: red }' > in.css
echo '<p class="a b">' > message.html
"$PROGRAM" in.css message.html --width 600 --out out.css > report
test "$(cat out.css)" = '.a,.b{color:red}'
grep -qF 'the same for 1 element in 1 message, at 600px' report

# An input isn't overwritten through a link either.
ln -s in.css link.css
code=0
"$PROGRAM" in.css message.html --width 600 --out link.css 2> error || code=$?
test "$code" = 2
grep -qF 'would overwrite in.css' error
