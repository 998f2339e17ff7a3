// overlay [--fixed-form] [--align] [--include DIR]... [--routine NAME]... [FILE...]
//
// Reads source files, and prints the report. README.md describes both.
import cli
import io
import system
import ./choice { Choice }
import ./includes { Identity }
import ./listing { Listing }
import ./reader { Reader }
import ./report
import ./resolution
import ./source { Form }

// Shows which variables in COMMON and EQUIVALENCE declarations share bytes, what contradicts, and
// where each block can be divided. With no FILE, it reads standard input.
data Options {
  files: List<cli.File>,
  fixed_form: Bool,     // read punched-card layout: comments in column 1, continuations in column 6
  align: Bool,          // pad each block so that its members are aligned, as many compilers do
  include: List<Text>,  // look for included files in DIR too, after the including file's folder
  routine: List<Text>,  // narrow the map to the routine NAME, and any others that are chosen
}

Options is cli.Cli {
  files as "FILE", include as "--include DIR", routine as "--routine NAME"
}

data BadInput { message: Text }

// If a mistyped folder were passed over, a later folder's file would be mapped.
fn check_folder(name: Str) fails BadInput {
  is_folder = includes.is_folder(name) catch e {
    fail BadInput { message: "--include \"{name}\" can't be searched: {e.reason}" }
  }

  if not is_folder {
    fail BadInput { message: "--include \"{name}\" isn't a folder" }
  }
}

fn add_input(edit reader: Reader, file: cli.File?, form: Form) fails BadInput {
  (contents, identity) = read_input(file) catch e { fail BadInput { message: "{e}" } }
  reader.add_file(file?.text() else "stdin", contents, form, identity) catch e {
    fail BadInput { message: reader.message_for(e) }
  }
}

fn read_input(file: cli.File?) -> (List<u8>, Identity?) {
  contents = io.reader_or_stdin(file?.path()).read_all()
  stat = if file is some(named) { io.stat(named.path()) } else { none }
  (contents, stat.map(found => Identity.of(found)))
}

fn read_listing(options: Options) -> Listing fails BadInput {
  for folder in options.include { check_folder(folder) }
  form: Form = if options.fixed_form { :fixed } else { :free }
  var reader = Reader(if options.align { :padded } else { :packed }, options.include)
  if options.files.is_empty() { add_input(edit reader, none, form) }
  for file in options.files { add_input(edit reader, file, form) }
  reader.finish()
}

fn read_choice(options: Options, declared: Listing) -> Choice fails BadInput {
  Choice.of(declared.routines, options.routine) catch e {
    names = e.names.map(name => "\"{name}\"")
    fail BadInput { message: "there's no routine called {names.join(" or ")}" }
  }
}

fn refuse(input: BadInput) -> u8 {
  io.report(2, "overlay: {system.unquoted_line(input.message)}")
}

fn main() -> u8 {
  options = cli.read<Options>("overlay") catch e { return cli.report(e) }
  declared = read_listing(options) catch e { return refuse(e) }
  chosen = read_choice(options, declared) catch e { return refuse(e) }

  resolved = resolution.resolve(declared)
  io.with_stdout(add => report.write(declared, resolved, chosen, add)) catch e {
    return io.report(3, "overlay: the output is incomplete: {e}")
  }

  if resolved.refused_count() > 0 { 1 } else { 0 }
}
