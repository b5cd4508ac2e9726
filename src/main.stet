// geartrain [FILE]
must only panic explicitly

import cli
import io
import system
import ./evaluation { evaluate }
import ./explanation { jam_text, not_whole_text, ring_conflict_text, shortfall_text, undriven_text }
import ./motion { Jam, Undriven }
import ./notation { read_train }
import ./reading { Reading }
import ./refusal { NotWhole, NothingFits, RingConflict }
import ./report { report }
import ./train { Train }
import ./wording { is_report, is_shortfall, needs_fraction }

// The report is all that goes to standard output, apart from the help.
claim never uses Stdout except [run, cli.read, cli.report]

// Works out a clock's exact beat rate and how its hands turn. With no FILE, reads standard input.
data Options { file: cli.FileOrDash? }

Options is cli.Cli { file as "FILE" }

table Exit    | code: u8 {
  refused     | 1
  bad_input   | 2
  output_lost | 3
}

// Why there's no report.
data Stop { exit: Exit, message: Text }

fn read_input(file: cli.FileOrDash?) -> Train {
  claim if succeeds { result.is_well_formed() }

  input = io.reader_or_stdin(file?.path()).read_all() catch e {
    fail Stop { exit: :bad_input, message: "{e}" }
  }

  text = input.utf8() else fail Stop { exit: :bad_input, message: "the input isn't UTF-8 text" }
  read_train(text) catch mistake {
    place = if mistake.line is some(line) { "line {line}: " } else { "" }
    fail Stop { exit: :bad_input, message: place + mistake.message }
  }
}

fn evaluate_or_stop(train: Train) -> Reading {
  proved require train.is_well_formed()
  claim if succeeds { evaluate(train) returned result } else { evaluate(train) failed _ }
  claim if succeeds { result.is_reportable(train) }
  claim if fails stop { stop.exit is :refused }
  claim every evaluate(_) failed refusal {
    if refusal is NotWhole { teeth, .. } {
      train.lost_gears is [gear]
        and fails stop
        and stop.message == needs_fraction(train, gear, teeth)
    }
  }

  claim every evaluate(_) failed refusal {
    if refusal is NothingFits(found) { fails stop and is_shortfall(stop.message, train, found) }
  }

  evaluate(train) catch refusal {
    message = match refusal {
      Undriven(found) => undriven_text(found)
      Jam(found) => jam_text(found)
      NotWhole(found) => not_whole_text(train, found)
      RingConflict(found) => ring_conflict_text(train, found)
      NothingFits(found) => shortfall_text(train, found)
    }

    fail Stop { exit: :refused, message }
  }
}

fn run(options: Options) {
  // What's printed is the report of the train that was read, and a refused train gets none.
  claim if succeeds {
    any evaluate(train) returned reading {
      read_train returned train
        and io.printed() is some(output)
        and is_report(output, train, reading)
    }
  }

  claim before io.write_stdout(_) { evaluate returned _ }
  claim if evaluate failed _ { fails Stop { exit: :refused, .. } }

  train = read_input(options.file)
  reading = evaluate_or_stop(train)
  io.write_stdout(report(train, reading)) catch e {
    fail Stop { exit: :output_lost, message: "the output is incomplete: {e}" }
  }
}

fn main() -> u8 {
  options = cli.read<Options>("geartrain") catch e { return cli.report(e) }
  run(options) catch stop {
    return io.report(stop.exit.code, "geartrain: {system.unquoted_line(stop.message)}")
  }

  0
}
