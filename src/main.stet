// overlay [--fixed-form] [--align] [FILE...]
//
// Reads declarations, and prints the report. README.md describes both.
import cli
import io
import printf
import system
import ./listing { Listing }
import ./reader { Reader }
import ./report
import ./resolution
import ./source { Form }

// Shows which variables in COMMON and EQUIVALENCE declarations share bytes, what contradicts, and
// where each block can be divided. With no FILE, it reads standard input.
data Options {
  files: List<cli.File>,
  fixed_form: Bool,  // read punched-card layout: comments in column 1, continuations in column 6
  align: Bool,       // pad each block so that its members are aligned, as many compilers do
}

Options is cli.Cli { files as "FILE" }

data BadInput { message: Text }

fn add_input(edit reader: Reader, file: cli.File?, form: Form) fails BadInput {
  name = printf.replace_control_chars(file?.text() else "stdin")
  contents = io.reader_or_stdin(file?.path()).read_all() catch e {
    fail BadInput { message: "{e}" }
  }

  reader.add_file(name, contents, form) catch e { fail BadInput { message: reader.message_for(e) } }
}

fn read_listing(options: Options) -> Listing fails BadInput {
  form: Form = if options.fixed_form { :fixed } else { :free }
  var reader = Reader(if options.align { :padded } else { :packed })
  if options.files.is_empty() { add_input(edit reader, none, form) }
  for file in options.files { add_input(edit reader, file, form) }
  reader.finish()
}

fn main() -> u8 {
  options = cli.read<Options>("overlay") catch e { return cli.report(e) }
  declared = read_listing(options) catch e {
    return io.report(2, "overlay: {system.unquoted_line(e.message)}")
  }

  resolved = resolution.resolve(declared)
  io.with_stdout(add => report.write(declared, resolved, add)) catch e {
    return io.report(3, "overlay: the output is incomplete: {e}")
  }

  if resolved.refused_count() > 0 { 1 } else { 0 }
}
