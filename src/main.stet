// chaircheck [FILE] [--every-case]
import cli
import io
import system
import ./check
import ./reader

// Checks a wooden chair's frame for overloads and tipping, and prints a cutting list. Exits with 0
// if it passes, 1 if it fails or is unstable, 2 if it couldn't be checked, and 3 if the report
// couldn't be written.
data Options {
  file: cli.FileOrDash?,
  every_case: Bool,  // list the members and joints in every case, and not just their worst
}

Options is cli.Cli { file as "FILE", every_case as "-e --every-case" }

fn complain(exit_code: u8, message: Str) -> u8 {
  io.report(exit_code, "chaircheck: {system.unquoted_line(message)}")
}

fn main() -> u8 {
  options = cli.read<Options>("chaircheck") catch e { return cli.report(e) }
  bytes = io.reader_or_stdin(options.file?.path()).read_all() catch e { return complain(2, "{e}") }
  text = bytes.utf8() else return complain(2, "the file isn't UTF-8 text")
  design = reader.read_design(text) catch mistake { return complain(2, "{mistake}") }
  verdict = check.run(design, options.every_case) catch _ {
    return complain(2, "the numbers are too large, or too far apart, to solve accurately")
  }

  io.with_stdout(add => add(verdict.text)) catch e {
    return complain(3, "the report is incomplete: {e}")
  }

  if verdict.passes { 0 } else { 1 }
}
