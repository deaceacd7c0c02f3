// The command that drives the library.
import cli
import io
import json
import system
import ./case_file { Refusal, hear }
import ./problems { Problem }
import ./report { poet_report, revision_report, standings_report, statement_report }

// Revises a finished poetry competition after an appeal or a disqualification.
data Options {
  as_json: Bool,  // print JSON instead of tables
  command: Command,
}

type Command =
  | revise(file: cli.FileOrDash)  // list what the file's last appeal changes, and its cost
  | standings(file: cli.FileOrDash)  // list every placing, after all of the file's appeals
  | statement(file: cli.FileOrDash, Addressee)  // list what's been paid, and what's outstanding

data Addressee {
  poet: Text?,  // give just this poet's statement, fit to send them
}

Addressee is cli.Cli { poet as "--poet NAME" }

Options is cli.Cli { as_json as "--json", command as "COMMAND" }

fn answer(options: Options) -> Text {
  match options.command {
    :revise(file) => {
      (awards, some(latest)) = hear(read_input(file)) else fail Refusal.no_appeal
      if options.as_json {
        as_json(latest)
      } else {
        revision_report(latest, appeal_number: awards.appeals_heard)
      }
    }
    :standings(file) => {
      (awards, _) = hear(read_input(file))
      if options.as_json { as_json(awards.results) } else { standings_report(awards.results) }
    }
    :statement(file, addressee) => {
      (awards, _) = hear(read_input(file))
      if addressee.poet is some(name) {
        own = awards.statement_for(awards.competition.poet_printed_as(name) else name)
        if options.as_json { as_json(own) } else { poet_report(own, awards.appeals_assumed) }
      } else {
        whole = awards.statement()
        if options.as_json {
          as_json(whole)
        } else {
          statement_report(whole, awards.appeals_assumed)
        }
      }
    }
  }
}

fn read_input(file: cli.FileOrDash) -> List<u8> { io.reader_or_stdin(file.path()).read_all() }

fn as_json<T: json.Json>(value: T) -> Text { json.pretty(json.encode(value)) + "\n" }

fn report_error(exit_code: u8, message: Str) -> u8 {
  io.report(exit_code, "reaward: {system.unquoted_line(message)}")
}

fn main() -> u8 {
  options = cli.read<Options>("reaward") catch e { return cli.report(e) }
  output = answer(options) catch failure {
    return match failure {
      Refusal(refusal) => report_error(1, refusal.text())
      Problem(problem) => report_error(1, problem.text())
      io.Error(e) => report_error(2, "{e}")
    }
  }

  io.with_stdout(add => add(output)) catch e {
    return report_error(3, "the output is incomplete: {e.text()}")
  }

  0
}
