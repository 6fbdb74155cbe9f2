// retrycheck FILE...
//
// Reads workflow files, and says whether each handler in them is safe to retry.
import cli
import io
import printf
import system
import ./fidelity
import ./flow { Flow }
import ./report
import ./rules
import ./tracing

const exit_unsafe: u8 = 1
const exit_bad_input: u8 = 2
const exit_output_lost: u8 = 3

// Checks that retrying a payment handler can't repeat an outside effect.
data Options {
  files: Files,
  quiet: Bool,  // leave out the list of values
}

type Files = List<cli.File> where it.size > 0

Options is cli.Cli { files as "FILE", quiet as "-q --quiet" }

data BadInput { message: Text }

fn read_flow(files: [cli.File]) -> Flow {
  claim if succeeds { fidelity.is_faithful(result) }

  // No file is skipped, and one that can't be read or understood stops the run.
  claim if succeeds {
    io.read_text.calls.size == files.size
      and tracing.add_file.calls.size == files.size
      and io.read_text never failed
      and tracing.add_file never failed
  }

  // What's traced is what was read, and no file's handlers are lost on the way.
  claim before io.read_text(path, _) {
    path.display() == files[io.read_text.calls.size].path().display()
  }

  claim before tracing.add_file(_, _, text) {
    last io.read_text returned contents and contents == text
  }

  claim if succeeds {
    every tracing.add_file(_, _, _) returned so_far { so_far.sources.is_prefix_of(result.sources) }
  }

  var traced = Flow {}
  for file in files {
    name = printf.replace_control_chars(file.text())
    text = io.read_text(file.path()) catch e { fail BadInput { message: "retrycheck: {e}" } }
    traced = tracing.add_file(traced, name, text) catch e {
      fail BadInput { message: "{name}:{e.place.line}:{e.place.column}: error: {e.message}" }
    }
  }

  traced
}

fn main() -> u8 {
  // A command line that's accepted is checked as it was given, and that decides the exit code.
  claim cli.read<Options> called
  claim every check_files(_) returned code { result == code }
  claim after cli.read<Options> returned options {
    any check_files(checked) returned code { checked == options and result == code }
  }

  options = cli.read<Options>("retrycheck") catch e { return cli.report(e) }
  check_files(options)
}

fn check_files(options: Options) -> u8 {
  claim before read_flow(files) { files == options.files }
  claim before io.write_stdout(_) { read_flow returned _ }

  // The codes are README.md's, so they're spelled out here, and not shared with the code.
  claim result <= 3
  claim (result == 2) == (read_flow failed _)
  claim (result == 3) == (io.write_stdout failed _)
  claim if result <= 1 {
    any report.check(flow, _) returned checked {
      read_flow returned flow
        and io.printed() == checked.sections.join("\n")
        and (result == 0) == rules.is_safe(flow)
    }
  }

  traced = read_flow(options.files) catch e {
    return io.report(exit_bad_input, system.unquoted_line(e.message))
  }

  checked = report.check(traced, lists_values: not options.quiet)
  io.write_stdout(checked.text()) catch e {
    return io.report(exit_output_lost, "retrycheck: the report is incomplete: {e}")
  }

  if checked.is_safe { 0 } else { exit_unsafe }
}
