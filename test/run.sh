#!/bin/sh
# Runs the built program, $PROGRAM, with the real Python module, on real files.
set -eu

echo '.a { color: red } .b { color: red }' > in.css
echo '<p class="a b">' > message.html
"$PROGRAM" in.css message.html --width 600 --out out.css > report
test "$(cat out.css)" = '.a,.b{color:red}'
grep -qF 'the same for 1 element in 1 message, at 600px' report

# An input isn't overwritten through a link either.
ln -s in.css link.css
code=0
"$PROGRAM" in.css message.html --width 600 --out link.css 2> error || code=$?
test "$code" = 2
grep -qF 'would overwrite in.css' error

# The second form makes its folder, and replaces an earlier copy.
echo '<style>.a { color: red } .b { color: red }</style><p class="a b">' > message.html
cp message.html original
for _ in 1 2; do
  "$PROGRAM" --embedded message.html --width 600 --out new/deep > report
  test "$(cat new/deep/message.html)" = '<style>.a,.b{color:red}</style><p class="a b">'
  test "$(ls -A new/deep)" = message.html
done

# Nor does it overwrite a message through any kind of link.
mkdir soft hard
ln -s ../message.html soft/message.html
ln message.html hard/message.html
ln -s . here
for folder in soft hard here; do
  code=0
  "$PROGRAM" --embedded message.html --width 600 --out "$folder" 2> error || code=$?
  test "$code" = 2
  grep -qF "$folder/message.html" error
  cmp message.html original
done

# A file's name needn't be UTF-8.
name=$(printf 'caf\351.html')
cp original "$name"
"$PROGRAM" --embedded "$name" --width 600 --out new > report
cmp "new/$name" new/deep/message.html
test "$(head -n 1 report)" = "$name: 66 -> 47 bytes (blocks: 1 done, 0 left)"
