// chaircheck [FILE] [--every-case]
import cli
import io
import system
import ./check
import ./reader

// Checks a wooden chair's frame for overloads and tipping, and prints a cutting list. Exits with 0
// if it passes, 1 if it fails or is unstable, 2 if it couldn't be checked, and 3 if the report
// couldn't be written.
data Options {
  file: cli.FileOrDash?,
  every_case: Bool,  // list the members and joints in every case, and not just their worst
}

Options is cli.Cli { file as "FILE", every_case as "-e --every-case" }

fn complain(exit_code: u8, message: Str) -> u8 {
  io.report(exit_code, "chaircheck: {system.unquoted_line(message)}")
}

fn main() -> u8 {
  // It only exits with 0 or 1 by checking a file, or else with 0 for help.
  claim result >= 2 or check_file returned result or cli.report returned result

  options = cli.read<Options>("chaircheck") catch e { return cli.report(e) }
  bytes = io.reader_or_stdin(options.file?.path()).read_all() catch e { return complain(2, "{e}") }
  text = bytes.utf8() else return complain(2, "the file isn't UTF-8 text")
  check_file(text, options.every_case)
}

// Prints the report, and returns the exit code.
fn check_file(text: Str, every_case: Bool) -> u8 {
  // With 0 or 1, just the whole report was printed, and the code is 0 just when the chair passes.
  claim if result <= 1 {
    design = reader.read_design(text)
    verdict = check.run(design, every_case)
    io.printed() == verdict.text.bytes and (result == 0) == verdict.passes
  }

  // It exits with 2 just when the file has a mistake or can't be solved, and then prints no report.
  claim (result == 2)
    == not (reader.read_design(text) returns design and check.run(design, every_case) succeeds)
  claim if result == 2 { io.with_stdout never called }

  design = reader.read_design(text) catch mistake { return complain(2, "{mistake}") }
  verdict = check.run(design, every_case) catch _ {
    return complain(2, "the numbers are too large, or too far apart, to solve accurately")
  }

  io.with_stdout(add => add(verdict.text)) catch e {
    return complain(3, "the report is incomplete: {e}")
  }

  if verdict.passes { 0 } else { 1 }
}
