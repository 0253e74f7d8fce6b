// joinery [--batch] FILE
//
// Exits with 0 once the sheets are printed, 1 for a mistake in the drawing, 2 if it can't be read,
// 3 if output was lost, and 141 if a pipe was closed early.
import cli
import io
import system
import ./drawing
import ./problem { Problems }

// Checks the joints in a drawing, and prints a machining sheet for each panel.
data Options {
  file: cli.FileOrDash,  // the drawing, or - for standard input
  batch: Bool,           // print one sheet for panels that are alike
}

Options is cli.Cli { file as "FILE" }

fn main() -> u8 {
  // Nothing is issued for a drawing that has a problem.
  claim before io.with_stdout(_) { drawing.to_sheets returned _ }

  options = cli.read<Options>("joinery") catch e { return cli.report(e) }
  path = options.file.path()
  file_name = if path is some(named) { "{named}" } else { "stdin" }
  bytes = io.reader_or_stdin(path).read_all() catch e { return report(2, "{e}") }
  text = bytes.utf8() else return report(2, "{file_name} isn't UTF-8 text")
  source = text.trim_prefix("\u{feff}").lines()

  sheets = drawing.to_sheets(source, options.batch) catch problems {
    return refuse(problems, file_name, source)
  }

  io.with_stdout(print => print(sheets)) catch e {
    return report(3, "the sheets are incomplete: {e.text()}")
  }

  0
}

fn refuse(problems: Problems, file_name: Str, source: [Str]) -> u8 {
  shown = problems.shown()
  for problem in shown { io.print_error("{problem.report(file_name, source)}\n") }

  left_out = problems.all.size - shown.size
  remark = if left_out == 0 { "" } else { " ({left_out.with_commas()} not shown)" }
  report(
    1,
    "{problems.all.size.with_noun("problem", "problems")}{remark}, so no sheets were issued",
  )
}

fn report(exit_code: u8, message: Str) -> u8 {
  io.report(exit_code, "joinery: {system.unquoted_line(message)}")
}
