// The command line, which is the same for both forms.
import cli

// Regroups an email's style rules into fewer bytes, without changing any element's settings.
pub data Options {
  files: List<cli.File>,  // SHEET MESSAGE..., or with --embedded just MESSAGE...
  embedded: Bool,         // shorten the <style> blocks in a copy of each message
  widths: Widths,         // a screen width to compare the styles at
  max_line: MaxLine?,     // add line feeds between rules, to keep each line to this length
  out: cli.File,          // where to write the shorter sheet, or the folder for the copies
}
  where embedded or files.size >= 2, "too few arguments for SHEET MESSAGE...: expected at least 2",
    files.size > 0, "too few arguments for MESSAGE...: expected at least 1"

pub type Widths = List<Int>
  where it.size > 0 and it.all(width => width > 0), "needs a width above 0"

pub type MaxLine = Int where it > 0, "needs a whole number above 0"

pub Options is cli.Cli {
  files as "FILE",
  widths as "-w --width PIXELS",
  max_line as "--max-line BYTES",
  out as "-o --out PATH"
}
