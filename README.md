# Cookstove Credits Revised

A library, with a small command, for when a survey shows that fewer stoves are in use than a project
assumed. It recomputes each year's carbon credits, withdraws the excess, covers the buyers from unsold
stock, the reserve and future issues, and gives each buyer a statement.

## Running it

`stet build` writes the command to tmp/main.

    tmp/main preview example/project.json example/survey.json
    tmp/main init --ledger tmp/ledger.json
    tmp/main settle example/project.json example/survey.json --ledger tmp/ledger.json
    tmp/main preview example/project.json example/survey.json --ledger tmp/ledger.json --buyer "Birch Bank"

`settle` records the outcome in the ledger, and prints [example/report.txt](example/report.txt).
`preview` saves nothing. **Keep one ledger for the project's life,** since that's what stops a later
survey from covering a credit again. As time passes, add issues and sales to the project file, and
settle again. Every command but `init` takes `--json`. The exit code is 1 for input that's refused, 2 for a
wrong option or a file that can't be used, and 3 if output was lost.

`settle` refuses a ledger that has more than one hard link, with exit code 2, since the other names would
keep the old contents. A symbolic link is safe. **A copy can't be detected,** so never settle one.

**Settle before you send a statement,** and then print it as the last command does. If a preview has
no ledger, or settling would change more than the ledger's currency, its new serial numbers may yet
go to another buyer. Its JSON then has `"settled": false`, and its text has this line:

    PREVIEW: not settled, so figures and serial numbers may change

### Amending a sale

To amend a sale, edit it in the project and settle again. Years may be added to `accepts` or dropped from
it, and `if_not_replaced` may go from `wait` to `refund`, but not back. Any other change to a sale refuses
the whole settlement. The order of the years doesn't matter, and nor do repeats.

The sale keeps its place, its serial numbers and its refunds. But **a promise from a dropped year is
released,** and is covered afresh on the new terms, which may mean a refund. In the notice, the sale
begins with whichever of these lines apply:

    amended  accepts 2023, 2025 (was 2023)
    amended  no longer waits

In JSON, it has `"amended": {"accepts": {"before": [2023], "after": [2023, 2025]}, "no_longer_waits": true}`,
with no `accepts` if the years are the same.

### Buyers' names

Names that differ only in case or surrounding spaces are one buyer. Case is as Unicode has it, whatever the
language, so "Weiß" and "Weiss" are one buyer, and "Işık" and "IŞIK" are two.

A name can't be corrected once it's settled. So a sale that would add a buyer is refused if the name equals an
earlier buyer's once case, all spaces and all invisible characters are ignored, or if it has a character that a
statement would print as �, such as a tab or a direction mark. Buyers who are already in a ledger may buy again.

### What each settlement changed

A settlement that changes more than the ledger's currency gets the next number, from 1. These three
commands read the ledger alone, and never change it:

    tmp/main history --ledger tmp/ledger.json
    tmp/main notice 1 --ledger tmp/ledger.json
    tmp/main statement 1 --ledger tmp/ledger.json --buyer "Birch Bank"

- `history` lists the settlements, with the credits that each canceled, voided and replaced, and its refund.
- `notice` has the refunds to pay for one settlement, and the serial numbers to transfer, void or
  cancel. With `--buyer`, it has nothing about the stock or the other buyers.
- `statement` prints a buyer's totals to date, as they stood after that settlement.

A settlement can't be undone, so look at its notice first, with `preview --changes`. That has the
PREVIEW line, or else says "Settling would change nothing", which is `null` in JSON.

All that an older ledger holds counts as settlement 1, whose names are "not recorded". Its notice
covers all the earlier surveys, so **it includes any refunds that you've already paid.**

## Using the library

Another Stet project can add this folder, and then use all that's in [cookstove.stet](cookstove.stet).
To try it, set `COOKSTOVE` to this folder's full path, and start a project somewhere else:

```sh
stet new credits tool empty
cd credits
stet add "$COOKSTOVE" carbon/cookstove
cp "$COOKSTOVE/example/project.json" "$COOKSTOVE/example/survey.json" .
```

Put this in its src/main.stet:

```stet
import error
import file_details
import io
import json
import carbon/cookstove { Ledger, Project, Report, Survey }

fn main() {
  if Env.args() is [word] and word == "init" {
    return io.save_new("ledger.json", cookstove.encode_ledger(Ledger.new()))
  }

  project = json.decode_strict<Project>(io.read("project.json"))
  survey = json.decode_strict<Survey>(io.read("survey.json"))

  // `update` keeps other runs from changing the ledger between the read and the save.
  var output = ""
  io.update("ledger.json", saved => {
    // To start afresh here would hand out the same serial numbers again.
    contents = saved else fail io.error("ledger.json", :missing)

    // So would a second hard link, since the save leaves it with the old contents.
    if file_details.metadata("ledger.json", follow: true)?.links != 1 {
      fail error.other("ledger.json has more than one hard link")
    }

    revision = project.revise(survey, cookstove.decode_ledger(contents))
    output = cookstove.report_text(Report.new(project, survey, revision, saved: revision.ledger))
    cookstove.encode_ledger(revision.ledger).into_bytes()
  })

  // The report says that it's settled, so it goes out only once the ledger is saved.
  io.write_stdout(output)
}
```

Then let it use those files, create the ledger, and settle the survey, which prints the example's report:

```sh
stet needs --fix
stet run -- init
stet run
```

For a preview, save nothing, and give `Report.new` the ledger that you read as `saved`, or `none` if
there's no ledger. `json.encode(report)` gives the JSON. The command and the library share one ledger format.

`Project.revise` numbers the settlement. `cookstove.history(saved)` lists those in a saved ledger, and
`Settlement.recorded(saved, number)` gives one of them. `Settlement.preview(project, survey, saved)` gives
the one that settling would record, if any. Either has a `Notice.new`, a `BuyerNotice.new` and a
`statement_for`. This src/main.stet prints what the three commands above do:

```stet
import io
import carbon/cookstove { Notice, Settlement }

fn main() {
  saved = cookstove.decode_ledger(io.read("ledger.json"))
  io.write_stdout(cookstove.history_text(cookstove.history(saved)))

  first = Settlement.recorded(saved, 1)
  io.write_stdout(cookstove.notice_text(Notice.new(first)))
  io.write_stdout(cookstove.past_statement_text(first, first.statement_for("Birch Bank")))
}
```

## The input

[example/project.json](example/project.json) has every field.

| Field | What it holds |
|-|-|
| `currency` | The currency of every price. It can't change after the ledger's first settlement |
| `stoves.formula` | The tonnes that one installed stove saves in a whole year. It has numbers, `+ - * /`, `^` with a whole exponent, `min`, `max`, your `parameters`, `age`, `year` and `usage`, which it has to use. A comma straight between a number and a digit is refused, so write `0.9` or `0, 9` |
| `stoves.batches` | How many stoves were installed on a day, and any parameters that differ for them |
| `stoves.life_years` | The age from which a stove earns nothing |
| `issues` | The credits issued for each year, and how many of them went to the reserve |
| `future_years` | Years that aren't issued yet, whose credits may be promised |
| `sales` | The contracts, oldest first. `accepts` lists the years that a replacement may come from. `if_not_replaced` is `refund`, the default, or `wait` |
| A survey's `usage_by_age` | The share of stoves in use in their first year, their second and so on, as `0.62` or `"31/50"` |

## What a settlement does

1. Sales are amended. What one was promised from a year that it drops is owed again.
2. All new issues keep their promises.
3. As much of what's owed as the contracts allow is replaced from unsold stock, and then the reserve. Nothing is promised or refunded yet.
4. New sales are entered. One that exceeds the unsold stock that's left is refused.
5. The survey is applied. Each year's savings are added up exactly, by the days that each batch spends at each age, and rounded down.
6. An overissued year's unsold stock is canceled, and then its reserve. The rest is voided from its buyers, in proportion.
7. As many void credits as the contracts allow are replaced: from unsold stock, then the reserve, then by promises of future issues.
   The earliest sale gets as many serial numbers as it can without costing anybody their cover, then the next, and so on.
   The promises come from the earliest years that can cover what's left. Earlier replacements and promises aren't moved to make room.
8. The rest are refunded at the price paid, or listed as still owed if the buyer waits.

NOTES.md has the finer rules.

## What's proved

These hold within every ledger, including one that's read from a file. But nothing can tell that a file
is an older copy, or was edited by hand, and serial numbers may then be assigned again.

- No serial number is assigned to two buyers. It never changes hands, and a void one never comes back.
- Every replacement is from a year that the contract accepted when it was given, and every promise is from
  one that it still accepts.
- Every voided credit is replaced, promised or refunded once, or else is owed. Each sale's credits add up to what was bought.
- No issue or sale is entered twice, and no issue is changed. A sale's buyer, year, credits and price never
  change, and it never goes from `refund` to `wait`.
- A refund is never taken back, and a buyer who waits isn't refunded.
- An amendment neither takes back nor voids a serial number.
- Stock that's canceled stays so, and no buyer has any of its serial numbers.
- The currency never changes once it's recorded.
- A change that the ledger refuses leaves it as it was.

These hold of each settlement (`Project.revise`). They start from the credits that the survey supports in
each year, and working those out is only tested.

- All that the ledger had recorded is kept. Its sales keep their order, and change only by amendment.
- Each earlier settlement reads back just as it did, and so do its notice and its statements.
- The ledger has the project's currency, and every issue and sale in the project, and no others. Each sale
  is on the project's terms, apart from the order of its years and any repeats.
- Nobody is given a replacement from a year that they've just dropped.
- While a buyer is owed credits, no new sale is made from a year that they accept. New sales come before the
  survey, so this doesn't protect a buyer whose credits or promise that same survey takes away.
- Each year loses exactly the credits that the survey no longer supports.
- A year's reserve is canceled only if none of its stock is left unsold, and its buyers lose only if neither is left.
- A year's buyers lose in proportion to what they hold, to within less than one credit each, however many
  purchases they made. Each buyer's loss is spread over their runs of serial numbers in the same way.
- No more is promised from a year than its forecast.
- Nobody gets a new refund or is left waiting while a year that they accept has credits in stock, or
  forecast and not yet promised. An earlier refund stands, even if such credits turn up later.
- Only a buyer who chose to wait is left owed.

These hold of a `Report` and its statements. Turning them, or a notice, into text or JSON is only tested.

- Every sale is listed once, in its own buyer's statement, with the ledger's figures, serial numbers and promises.
- No serial number is shown under two sales.
- A sale's refund is its price times the credits refunded, and a statement's refund is the total of its sales'.
- The report and its statements have the ledger's currency.
- If a statement has no preview mark, each of its serial numbers is in the saved ledger, under that sale.
  That its refunds, promises and voidings are saved too is only tested.
- Every sale that's still owed credits is among the report's debts, with how many.

These hold of a `Notice`, which compares the ledger before its settlement with the ledger after it.
That those two are the ledgers that were saved at the time is only tested.

- Each sale that changed is listed once, under its own buyer.
- A sale lists each serial number that it gained or that became void, once, and no other. Its refund,
  its promises and its debt are the difference between the two ledgers.
- A sale is shown as amended if its years changed or it stopped waiting, and not otherwise. It says which,
  with the old years and the new.
- A buyer's refund is the total of their sales', and the total to pay is all that the settlement added to the refunds.
- Each serial number that the settlement canceled is listed once, and no other. No buyer has had any of them.

**Checked on every run:** the figures for the cover in a report add up, and the ledger accepts each
entry that a settlement makes. If not, the run panics, and nothing is saved.

**Only tested,** mostly over drawn histories in which a project gains issues and sales, and amends its
sales, between surveys:

- That a valid project or amendment is accepted, and that a revision finishes without a panic.
- What each year supports: the formula, the fractions and the ageing, which is compared with a count of each day.
- How credits are shared out, which is compared with a plain version in src/model.tests:
  - As much is replaced as could be, first of the old debts, and then of what the survey leaves owed.
  - Unsold stock is used first, then the reserve, then future issues, and the earliest sale is served first.
  - No sale could have had more serial numbers in place of its new promises, except at the cost of an earlier
    sale's or of someone's cover. The promises are then from the earliest years that can cover them.
  - A promise stands while it can, even through an amendment that keeps its year. It shrinks in proportion,
    and is kept when its year is issued.
  - An odd credit is lost by the buyer whom NOTES.md names.
- That the printed text and the JSON show what the ledger holds, that a buyer gets just one
  statement, and the report's figures for each year and for the cover.
- That the command gives a report the ledger that's really saved, and prints the PREVIEW line just when it should.
- That a sale's notices add up to its statement, that no serial number is given, voided or canceled in two
  notices, and that those of a notice or a past statement are in the saved ledger.
- Which settlements get a number, the history's totals, a notice's issues and its order, whether a run
  is shown as bought or replaced, and that a notice for one buyer leaves none of theirs out.
- That a past statement is what a preview printed at the time, that `preview --changes` prints what
  settling then records, and that older ledgers open.
- That reordering or repeating a sale's years changes nothing, and that a notice lists them in order, once each.
- That a misspelled field or parameter is refused, and so are a decimal comma in the formula, and a new
  buyer's name that looks like another's or can't be printed.
- That repeating a survey changes nothing.
- That the examples of using the library work as they're shown above.
- That the ledger file reads back, and survives a crash or two settlements at once.
- That a ledger with a second hard link isn't settled.

One survey of 100,000 sales and 3,000 batches takes a second or two, and about 400 MB, even if it amends them all.

Wear may compound daily, as in `0.9999^(365*age)`, and 3,000 batches over ten years still take a second or two at
most. But if a formula has two such powers, and thousands of batches each have a different `w`, combine the powers
first, as in `w * (a^(365*age) * b^(365*age))`. Otherwise it can take a minute.

With 100,000 sales and 200 settlements, `history`, `notice` and `statement` take about a second and
1 GB, on a ledger of 80 MB. Time and memory grow with the file. If every one of those settlements voids
and refunds credits of every sale, it's 810 MB, and they take 6 to 11 seconds and up to 12 GB.
