// Runs the real main, and the real old module, on a simulated disk. A file of tests gets these
// fakes by saying `with main`, and imports the helpers from ./main.
import glue
import system { FakeDisk, FakeEnv, FakeLog, FakeStdout }
import ./old_module { OldModule, Reading, Style }

pub fn inputs() -> FakeDisk {
  var disk = FakeDisk.new()
  disk.files["in.css"] =
    copy `.a { color: red } .b { color: red; left: 0 } /* keep */ p { top: 0 }`.bytes
  disk.files["bad.css"] = copy "a \{\n  color red }".bytes
  disk.files["a.html"] = copy "<div>\n<p class=a>Hi</p></div>".bytes
  disk.files["b.html"] = copy "<p class=b>".bytes
  disk.files["outlook.html"] = copy "<!--[if mso]><u class=b><![endif]-->".bytes
  disk.files["latin1.html"] = [0xa3]
  disk.files["out.css"] = copy "earlier".bytes
  disk
}

with Env = FakeEnv.new(),
  Fs, Disk, FileInfo, FileControl = inputs(),
  Log = FakeLog.new(),
  Stdout, Console = FakeStdout.new()

pub fn given(name: Str, text: Str) { Fs.files[name] = copy text.bytes }
pub fn saved(name: Str) -> Text { Fs.files[name].utf8_lossy() }
pub fn logged() -> List<Text> { Log.lines.map(line => copy line.trim()) }

pub fn run_with(arguments: Str) -> u8 {
  Env.arguments = arguments.words().map(word => copy word)
  main()
}

// Saves a sheet and a message, and returns the arguments that shorten the sheet into out.css.
pub fn given_sheet(sheet: Str, message: Str, width: Int = 600) -> Text {
  given("s.css", sheet)
  given("m.html", message)
  "s.css m.html -w {width} -o out.css"
}

pub fn run_on(sheet: Str, message: Str, width: Int = 600) -> u8 {
  run_with(given_sheet(sheet, message, width))
}

// Expects the command to fail with this code and just this message, and to change no file or
// folder.
pub fn expect_refusal(arguments: Str, exit_code: u8, message: Str) {
  _ = io.list(".")  // The fake disk only adds the folders for new files once it's used.
  before = (copy Fs.files, copy Fs.folders)
  expect run_with(arguments) == exit_code
  expect logged() == ["smaller-styles: {message}"]
  expect (Fs.files, Fs.folders) == before and Stdout.out == ""
}

// For a sheet that the old module can't shorten.
pub fn expect_saved(sheet: Str, shorter: Str, untouchable: Str, elements: Int, width: Int = 600) {
  expect saved("out.css") == shorter
  expect Stdout.out == """
    Original:    {sheet.size} bytes
    Old module:  {sheet.size} bytes
    New sheet:   {shorter.size} bytes
    Untouchable: {untouchable} kept
    Styles:      the same for {elements} elements in 1 message, at {width}px

    """
}

pub const three_rules = `<style>.a{color:red}.b{color:blue}.c{color:red}</style>`

pub const one_rule = `<style>.a { color: red }</style><p class="a">1</p>`

// An old module that fails whenever it has to resolve a sheet.
pub data Broken {}

pub Broken is OldModule {
  forward merge, untouchables, kinds, elements

  fn resolve(self, _sheet: Str, _reading: Reading, _width: Int) -> List<Style>
      fails glue.LibraryError {
    fail glue.LibraryError { message: "out of order" }
  }
}
