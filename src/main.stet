// geartrain [FILE]
import cli
import io
import system
import ./motion { Jam, Undriven }
import ./notation { Mistake, read_train }
import ./reading { evaluate }
import ./report { report }

// Works out a clock's exact beat rate and how its hands turn. With no FILE, reads standard input.
data Options { file: cli.FileOrDash? }

Options is cli.Cli { file as "FILE" }

table Exit    | code: u8 {
  refused     | 1
  bad_input   | 2
  output_lost | 3
}

fn stop(exit: Exit, message: Str) -> u8 {
  io.report(exit.code, "geartrain: {system.unquoted_line(message)}")
}

fn calculate(text: Str) -> Text {
  train = read_train(text)
  report(train, evaluate(train))
}

fn main() -> u8 {
  options = cli.read<Options>("geartrain") catch e { return cli.report(e) }
  input = io.reader_or_stdin(options.file?.path()).read_all() catch e {
    return stop(:bad_input, "{e}")
  }

  text = input.utf8() else return stop(:bad_input, "the input isn't UTF-8 text")
  output = calculate(text) catch e {
    return match e {
      Mistake(mistake) => stop(
        :bad_input,
        if mistake.line is some(line) { "line {line}: {mistake.message}" } else { mistake.message },
      )
      Undriven(undriven) =>
        stop(:refused, "no meshes join the arbor {undriven.arbor} to the driven one")
      Jam(jam) => stop(
        :refused,
        "the train jams: {jam.mesh.first.name} and {jam.mesh.second.name} close a ring of gears that can't all turn",
      )
    }
  }

  io.write_stdout(output) catch e { return stop(:output_lost, "the output is incomplete: {e}") }
  0
}
