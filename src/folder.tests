import system { FakeDisk, FakeEnv }

data Arguments { messages: List<cli.File>, out: cli.File }
Arguments is cli.Cli { messages as "MESSAGE", out as "-o --out" }

fn inputs() -> FakeDisk {
  var disk = FakeDisk.new()
  for name in ["a.html", "en/m.html", "fr/m.html", "out/a.html", "mail/b.html"] {
    disk.files[name] = []
  }

  disk
}

with Env = FakeEnv.new(), Fs, Disk, FileInfo, FileControl = inputs()

// Lists where the copies go, or says why they can't.
fn places(arguments: Str) -> Text {
  Env.arguments = arguments.words().map(word => copy word)
  Arguments { messages, out } = cli.read<Arguments>("test")
  check_places(messages, out) catch Clash(clash) { return clash.reason }
  messages.map(message => place_for(message, out).display()).join(" ")
}

test places {
  "a.html en/m.html -o out"           => "out/a.html out/m.html"
  "/here/en/../a.html -o new/deep"    => "new/deep/a.html"
  "en/m.html a.html fr/m.html -o out" => "en/m.html and fr/m.html have the same file name"
  "a.html ./a.html -o out"            => "a.html and ./a.html have the same file name"
  "a.html mail/b.html -o en/../mail"  => "en/../mail/b.html would overwrite mail/b.html"
  "a.html / -o out"                   => "/ has no file name"
  ". -o out"                          => ". has no file name"
  "a.html -o ."                       => "./a.html would overwrite a.html"
}

test "a copy doesn't go over another message through a hard link" {
  file_details.make_hard_link("mail/b.html", "out/m.html")
  expect places("en/m.html mail/b.html -o out") == "out/m.html would overwrite mail/b.html"
}

test "a copy doesn't go over a message through a link to the folder, or from the message" {
  file_details.make_symlink("mail", "to-mail")
  expect places("mail/b.html -o to-mail") == "to-mail/b.html would overwrite mail/b.html"
  file_details.make_symlink("out/a.html", "c.html")
  expect places("a.html c.html -o out") == "out/a.html would overwrite c.html"
}

test "a copy doesn't go where there's a symbolic link" {
  file_details.make_symlink(each<Path>("../en/m.html", "../a.html", "a.html", "gone"), "out/m.html")
  expect places("en/m.html -o out") == "out/m.html is a link, so a copy could overwrite a message"
}
