// Reads the command line, and runs one of its two forms. The claims here are about any run, and
// each form has its own at the top of its `run`.
import cli
import io
import system
import ./embedded_form
import ./options { Options }
import ./promises
import ./sheet_form

// A form only runs if the command line asks for it, and gets just the options that were given.
claim before sheet_form.run(options) { were_given(options) and not options.embedded }
claim before embedded_form.run(options) { were_given(options) and options.embedded }

// Nothing else saves a file, makes a folder or prints a report, so the forms' claims cover those.
claim never uses files except [files.read, sheet_form.run, embedded_form.run]
claim never uses files except [files.read, io.save, io.make_folders]
claim never uses io.write_stdout except [sheet_form.run, embedded_form.run]
claim never uses Stdout except [io.write_stdout, cli.read, cli.report]

// Whatever `shrink` has made, of a sheet or of a block, keeps the promises. So does whatever
// `break_lines` has made of that, by adding only line feeds.
claim before io.save(_, _, _) { promises.are_kept_by_every_shrink() }
claim before io.save(_, _, _) { promises.are_kept_by_every_break() }

// The report says that the styles are the same, so it has to wait until something is saved.
claim before io.write_stdout(_) { io.save returned _ }

spec fn were_given(options: Options) -> Bool {
  any cli.read<Options>(_, _, _, _, _) returned given { given == options }
}

fn run(options: Options) {
  if options.embedded { embedded_form.run(options) } else { sheet_form.run(options) }
}

fn main() -> u8 {
  claim if result == 0 { io.save returned _ }
  claim if result == 0 { io.write_stdout returned _ }
  claim if result is 1 | 2 { io.save never called and io.make_folders never called }
  claim if result != 0 { io.report called or cli.report called }

  options = cli.read<Options>("smaller-styles") catch e { return cli.report(e) }
  run(options) catch failure {
    return io.report(
      failure.trouble.exit_code,
      "smaller-styles: {system.unquoted_line(failure.message)}",
    )
  }

  0
}
