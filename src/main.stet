// The command that drives the library. Only this module reads or writes anything.
import cli
import file_details
import io
import json { Json }
import system
import ./ledger { Ledger }
import ./ledger_file
import ./notice { BuyerNotice, Notice }
import ./printed
import ./project { Project, Revision }
import ./report { Report }
import ./settlement { ArchiveError, Settlement }
import ./stoves { Survey }

// Recalculates cookstove carbon credits after a survey, and covers the shortfall.
type Command =
  | init(Init)  // create an empty ledger
  | preview(project: cli.File, survey: cli.File, Preview)  // show what a survey would change
  | settle(project: cli.File, survey: cli.File, Settle)  // apply a survey, and save the ledger
  | history(History)  // list the settlements
  | notice(number: Int, PastNotice)  // show what a settlement changed
  | statement(number: Int, PastStatement)  // print a buyer's totals after a settlement

data Init {
  ledger: cli.File,  // the file to create
}

data Preview {
  ledger: cli.File?,  // start from this ledger, if a survey was settled before
  buyer: Text?,       // print only this buyer's statement or notice
  changes: Bool,      // print the notice that settling would record
  json: Bool,         // print JSON
}

data Settle {
  ledger: cli.File,  // the ledger to update
  json: Bool,        // print JSON
}

data History {
  ledger: cli.File,  // the ledger to read
  json: Bool,        // print JSON
}

data PastNotice {
  ledger: cli.File,  // the ledger to read
  buyer: Text?,      // print only this buyer's part
  json: Bool,        // print JSON
}

data PastStatement {
  ledger: cli.File,  // the ledger to read
  buyer: Text,       // whose statement to print
  json: Bool,        // print JSON
}

Command is cli.Cli
Init is cli.Cli
Preview is cli.Cli { buyer as "--buyer NAME" }
Settle is cli.Cli
History is cli.Cli
PastNotice is cli.Cli { buyer as "--buyer NAME" }
PastStatement is cli.Cli { buyer as "--buyer NAME" }

// The input was read, but can't be used.
type Refused { message: Text }

// Saving replaces the file under one name, so any other hard link would become an older copy.
type HardLinked { name: Text, links: Int }

HardLinked is Shown {
  fn text(self) -> Text {
    "{@name} has {@links} hard links, and settling would update only one. "
      + "The others could then give out the same serial numbers, so remove them first"
  }
}

fn check_only_name(ledger: cli.File) {
  details =
    file_details.metadata(ledger.path(), follow: true) else fail io.error(ledger.path(), :missing)
  if details.links > 1 {
    fail HardLinked { name: ledger.text(), links: details.links }
  }
}

fn read<T: Json + Owned>(file: cli.File) -> T {
  contents = io.read(file.path())
  json.decode_strict<T>(contents) catch e { fail Refused { message: "{file.text()}: {e}" } }
}

fn decode_ledger(file: cli.File, contents: [u8]) -> Ledger {
  ledger_file.decode(contents) catch e { fail Refused { message: "{file.text()}: {e}" } }
}

fn read_ledger(file: cli.File) -> Ledger { decode_ledger(file, io.read(file.path())) }

fn revise(project: Project, survey: Survey, earlier: Ledger) -> Revision {
  project.revise(survey, earlier) catch e { fail Refused { message: "{e}" } }
}

fn render(report: Report, buyer: Text?, is_json: Bool) -> Text {
  name = buyer else return if is_json { as_json(report) } else { printed.whole_report(report) }
  statement = report.statements.first_where(statement => statement.is_for(name))
    else fail Refused { message: "nothing was sold to {name}" }
  if is_json { as_json(statement) } else { printed.one_statement(report, statement) }
}

fn render_notice(settlement: Settlement, buyer: Text?, is_json: Bool) -> Text {
  if buyer is some(name) {
    told = BuyerNotice.new(settlement, name)
    if is_json { as_json(told) } else { printed.one_notice(told) }
  } else {
    whole = Notice.new(settlement)
    if is_json { as_json(whole) } else { printed.whole_notice(whole) }
  }
}

fn as_json<T: Json>(value: T) -> Text { json.pretty(json.encode(value)) + "\n" }

fn preview(project: Project, survey: Survey, options: Preview) -> Text {
  claim never uses files except [files.read]

  saved = options.ledger.map(file => read_ledger(file))
  if options.changes {
    return preview_changes(project, survey, saved else Ledger.new(), options)
  }

  revision = revise(project, survey, saved else Ledger.new())
  render(Report.new(project, survey, revision, saved), options.buyer, options.json)
}

fn preview_changes(project: Project, survey: Survey, earlier: Ledger, options: Preview) -> Text {
  planned = Settlement.preview(project, survey, earlier) catch e { fail Refused { message: "{e}" } }
  settlement = planned
    else return if options.json { "null\n" } else { "Settling would change nothing\n" }
  render_notice(settlement, options.buyer, options.json)
}

// The report is returned only once the ledger is saved, so no buyer hears of a serial number that
// a crash could free again.
fn settle(project: Project, survey: Survey, options: Settle) -> Text {
  claim if succeeds { io.update returned _ }

  var output = ""
  io.update(options.ledger.path(), saved => {
    // To start afresh after a mistyped name would hand out the same serial numbers again.
    contents = saved else fail io.error(options.ledger.path(), :missing)
    check_only_name(options.ledger)
    revision = revise(project, survey, decode_ledger(options.ledger, contents))
    output = render(Report.new(project, survey, revision, revision.ledger), none, options.json)
    ledger_file.encode(revision.ledger).into_bytes()
  })

  output
}

fn show_history(options: History) -> Text {
  claim never uses files except [files.read]

  summaries = settlement.summaries(read_ledger(options.ledger))
  if options.json { as_json(summaries) } else { printed.history_table(summaries) }
}

fn show_notice(number: Int, options: PastNotice) -> Text {
  claim never uses files except [files.read]

  settlement = Settlement.recorded(read_ledger(options.ledger), number)
  render_notice(settlement, options.buyer, options.json)
}

fn show_statement(number: Int, options: PastStatement) -> Text {
  claim never uses files except [files.read]

  settlement = Settlement.recorded(read_ledger(options.ledger), number)
  statement = settlement.statement_for(options.buyer)
  if options.json { as_json(statement) } else { printed.past_statement(settlement, statement) }
}

// Returns what to print.
fn run(command: Command) -> Text {
  match command {
    :init(options) => {
      io.save_new(options.ledger.path(), ledger_file.encode(Ledger.new()))
      ""
    }
    :preview(project, survey, options) =>
      preview(read<Project>(project), read<Survey>(survey), options)
    :settle(project, survey, options) =>
      settle(read<Project>(project), read<Survey>(survey), options)
    :history(options) => show_history(options)
    :notice(number, options) => show_notice(number, options)
    :statement(number, options) => show_statement(number, options)
  }
}

fn main() -> u8 {
  command = cli.read<Command>("cookstove") catch e { return cli.report(e) }
  output = run(command) catch e {
    return match e {
      Refused(refused) => io.report(1, "cookstove: {system.unquoted_line(refused.message)}")
      ArchiveError(reason) => io.report(1, "cookstove: {system.unquoted_line("{reason}")}")
      HardLinked(reason) => io.report(2, "cookstove: {system.unquoted_line("{reason}")}")
      io.Error(reason) => io.report(2, "cookstove: {reason}")
    }
  }

  io.with_stdout(add => add(output)) catch e {
    return io.report(3, "cookstove: the output is incomplete: {e}")
  }

  0
}
