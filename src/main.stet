// The command that drives the library. Only this module reads or writes anything.
import cli
import io
import json { Json }
import system
import ./ledger { Ledger }
import ./printed
import ./project { Project }
import ./report { Report }
import ./stoves { Survey }

// Recalculates cookstove carbon credits after a survey, and covers the shortfall.
type Command =
  | preview(project: cli.File, survey: cli.File, Options)  // show what a survey would change

data Options {
  buyer: Text?,  // print only this buyer's statement
  json: Bool,    // print JSON
}

Command is cli.Cli
Options is cli.Cli { buyer as "--buyer NAME" }

// The input was read, but can't be used.
type Refused { message: Text }

fn decode<T: Json + Owned>(file: cli.File, contents: [u8]) -> T {
  json.decode_strict<T>(contents) catch e { fail Refused { message: "{file.text()}: {e}" } }
}

fn read<T: Json + Owned>(file: cli.File) -> T { decode<T>(file, io.read(file.path())) }

fn render(report: Report, options: Options) -> Text {
  buyer = options.buyer else {
    return if options.json { as_json(report) } else { printed.whole_report(report) }
  }

  statement = report.statements.first_where(statement => statement.is_for(buyer))
    else fail Refused { message: "nothing was sold to {buyer}" }
  if options.json { as_json(statement) } else { printed.one_statement(report, statement) }
}

fn as_json<T: Json>(value: T) -> Text { json.pretty(json.encode(value)) + "\n" }

// Returns what to print.
fn run(command: Command) -> Text {
  match command {
    :preview(project_file, survey_file, options) => {
      project = read<Project>(project_file)
      survey = read<Survey>(survey_file)
      revision = project.revise(survey, Ledger.new()) catch e { fail Refused { message: "{e}" } }
      render(Report.new(project, survey, revision), options)
    }
  }
}

fn main() -> u8 {
  command = cli.read<Command>("cookstove") catch e { return cli.report(e) }
  output = run(command) catch e {
    return match e {
      Refused(refused) => io.report(1, "cookstove: {system.unquoted_line(refused.message)}")
      io.Error(reason) => io.report(2, "cookstove: {reason}")
    }
  }

  io.with_stdout(add => add(output)) catch e {
    return io.report(3, "cookstove: the output is incomplete: {e}")
  }

  0
}
