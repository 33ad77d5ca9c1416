// Mistakes on the command line. Each form has its own tests, and both_forms/ has them by topic.
with main

test "the command needs a message, a width above 0 and somewhere to write" {
  arguments = each(
    "in.css -w 600 -o out.css",
    "in.css a.html -o out.css",
    "in.css a.html -w 0 -o out.css",
    "in.css a.html -w 600",
  )
  expect run_with(arguments) == 2 and Fs.files == inputs().files
}

test "a sheet with no message is refused" {
  files = each("", "in.css")
  expect_refusal(
    "{files} -w 600 -o out.css",
    2,
    "too few arguments for SHEET MESSAGE...: expected at least 2 (see --help)",
  )
}
