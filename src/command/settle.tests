// The settle command, and how it keeps the ledger's file safe.
import file_details
import io
import json
import server/scenarios {
  CommandResult, check_all_or_nothing, check_concurrent, read_file, run_command, write_file,
}
import ../histories { history }
import ../ledger_file
import ../main {
  example_project, example_report, expect_books_unchanged, expect_refused, output_of, refused,
  run_on_books, settle_project, statement_lines, with_ledger, with_year_two, write_files,
  write_in_kes,
}
import ../report { Report }
import ../samples { sale, small_project, small_sale }

test "settling saves the ledger, and doing it twice covers nothing twice" with scenarios {
  with_ledger(() => {
    expect output_of("settle project survey") == example_report
    expect_books_unchanged(() => { expect output_of("settle project survey") == example_report })
  })
}

test "over a project's life, the command reports and saves what the library does" (seed: u64)
    with scenarios {
  with_ledger(() => {
    for step in history(seed) {
      write_files(step.project, step.survey)
      output = output_of("settle project survey --json")
      expect json.decode_strict<Report>(output)
        == Report.new(step.project, step.survey, step.revision, step.revision.ledger)
      expect read_file("books") == ledger_file.encode(step.revision.ledger)
    }
  })
}

test "a settlement that changes nothing gets no number" with scenarios {
  with_year_two(() => {
    write_file("higher", `{"name": "Higher", "usage_by_age": [0.9, 0.9, 0.9, 0.9, 0.9]}`)
    for files in ["two march", "two higher"] {
      expect_books_unchanged(() => {
        for options in ["--changes", "--changes --buyer 'Birch Bank'"] {
          expect output_of("preview {files} {options}") == "Settling would change nothing\n"
          expect output_of("preview {files} {options} --json") == "null\n"
        }

        _ = output_of("settle {files}")
      })
    }

    for number in [3, 0, -1] {
      expect run_on_books("notice {number}")
        == refused("there's no settlement {number}: there are 2 settlements")
    }
  })
}

test "a ledger is never replaced, started by accident or changed by a refused run" with scenarios {
  with_ledger(() => {
    _ = output_of("settle project survey")
    expect_books_unchanged(() => {
      expect run_on_books("init").exit_code == 2
      expect run_command("settle project survey --ledger boks")
        == CommandResult { exit_code: 2, stderr: "cookstove: \"boks\": no such file or folder\n" }
      expect read_file("boks") is none
      expect run_command("settle project survey --ledger project").exit_code == 1
      expect read_file("project") == example_project
    })

    write_file("changed", example_project.replace("Dune Travel", "Elm"))
    expect_refused("changed later", "the ledger's sale D-1 is missing or changed in the project")
  })
}

test "two settlements at once act as if one ran after the other" with scenarios {
  with_ledger(() => {
    check_concurrent("settle project survey --ledger books", "settle project later --ledger books")
  })
}

test "of two first settlements at once in different currencies, one is refused" with scenarios {
  with_ledger(() => {
    write_in_kes()
    check_concurrent("settle project survey --ledger books", "settle changed survey --ledger books")
  })
}

test "whatever fails, the ledger is the old one or the new one" with scenarios {
  with_ledger(() => check_all_or_nothing("settle project survey --ledger books"))
}

test "a ledger with a second hard link can be read, but not settled" with scenarios {
  with_ledger(() => {
    expect settle_project(small_project([], [small_sale("A")]), [100]).exit_code == 0
    saved = read_file("books")
    file_details.make_hard_link("books", "other")
    write_files(small_project([], [small_sale("A"), small_sale("B")]), samples.survey([100]))
    for name in ["books", "other"] {
      expect run_command("settle project survey --ledger {name}") == CommandResult {
        exit_code: 2,
        stderr: "cookstove: {name} has 2 hard links, and settling would update only one. "
          + "The others could then give out the same serial numbers, so remove them first\n",
      }

      expect io.read_text("./{name}") == saved
      expect run_command("preview project survey --ledger {name}").exit_code == 0
      expect run_command("history --ledger {name}").exit_code == 0
    }

    io.remove("other")
    file_details.make_symlink("books", "other")
    expect statement_lines(run_command("settle project survey --ledger other"))
      .has("confirmed 100 2022-000101 to 2022-000200")
    expect output_of("history").lines().size == 3
  })
}

type LedgerName = books | second | third
type NameChange = hard_link(LedgerName, LedgerName) | symbolic_link(LedgerName) | remove(LedgerName)

// Settles all that a ledger has, and one more sale. Returns its serial numbers, unless it's
// refused.
fn sell_through(name: Str, id: Str) -> Text? {
  saved = io.read("./{name}") catch _ { return none }
  sales = ledger_file.decode(saved).accounts.map(account => account.sale)
  write_files(small_project([], sales + [sale(id, 2022, 1)]), samples.survey([100]))
  result = run_command("settle project survey --ledger {name}")
  if result.exit_code == 0 {
    return statement_lines(result).last_where(line => line.contains("2022-"))
  }

  expect result.exit_code == 2 and io.read("./{name}") == saved
  none
}

test "whatever names a ledger is given, no two buyers get the same serial number" (
  changes: [NameChange; 5],
) with scenarios {
  with_ledger(() => {
    var given = Set<Text>()
    for step, change in changes {
      // One that makes no sense, such as a link to a missing file, just does nothing.
      match change {
        :hard_link(from, at) => file_details.make_hard_link("./{from}", "./{at}") catch _ {}
        :symbolic_link(at) => file_details.make_symlink("books", "./{at}") catch _ {}
        :remove(name) => io.remove("./{name}")
      }

      for name in LedgerName.all {
        if sell_through(name.name, "{name} {step}") is some(serials) { expect given.add(serials) }
      }
    }
  })
}
