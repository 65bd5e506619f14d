# Cookstove Credits Revised

A cookstove project sells carbon credits for the fuel that its stoves save. If a later survey finds fewer stoves
in use, some of the credits that it sold were never earned. This library, with a small command, recomputes each
year's credits, withdraws the excess, makes it up to the buyers, and gives each buyer a statement.

These words are used throughout:

- A year's **issue** is the credits that it was granted, each with a serial number such as 2023-000001. Those that
  no buyer has are the **stock**, which is either unsold or held back in a **reserve**.
- A credit that wasn't earned is **canceled** if it's in stock, and becomes **void** if a buyer has it.
- A void credit is **covered** by a replacement from stock, by a promise or by a refund. Until then it's **owed**.
- A **promise** is of credits from a year that isn't issued yet. It has no serial numbers until that year is.
- The **ledger** is the file that records who has each serial number, and all that's been done about it.
- A **settlement** applies one survey to the project, and records the outcome in the ledger.

## Trying it

Run `stet build`, which writes the command to tmp/main. Then create a ledger, and settle the example:

    tmp/main init --ledger tmp/ledger.json
    tmp/main settle example/project.json example/survey.json --ledger tmp/ledger.json

That prints [example/report.txt](example/report.txt), which has each year's figures and then each buyer's statement.
The survey supports only 4,149 of the 4,780 credits of 2022. Birch Bank loses 117, and as none is left of the years
that it accepts, it's refunded:

    Statement for Birch Bank
      Sale B-1: 1,500 bought, of 2022
        confirmed  1,383  2022-003001 to 2022-004383
        refunded     117  1,053.00 USD
        now void          2022-004384 to 2022-004500
      Refund to date: 1,053.00 USD

## The input

The input is two JSON files, a project and a survey. [example/project.json](example/project.json) and
[example/survey.json](example/survey.json) have every field.

| Field | What it holds |
|-|-|
| `currency` | The currency of every price. It can't change after the ledger's first settlement |
| `stoves.formula` | The tonnes that one installed stove saves in a whole year. A tonne earns one credit |
| `stoves.batches` | How many stoves were installed on a day, and any parameters that differ for them |
| `stoves.life_years` | The age from which a stove earns nothing |
| `issues` | The credits issued for each year, and how many of them went to the reserve |
| `future_years` | Years that aren't issued yet, whose credits may be promised |
| `sales` | The contracts, oldest first. `price` has at most two decimal places. `accepts` lists the years that a replacement may come from. `if_not_replaced` is `refund`, the default, or `wait` |
| A survey's `usage_by_age` | The share of stoves in use in their first year, their second and so on, as `0.62` or `"31/50"` |

A formula has numbers, `+ - * /`, `^` with a whole exponent, `min`, `max`, your `parameters`, `age`, `year` and
`usage`, which it has to use. A comma straight between a number and a digit is refused, so write `0.9` or `0, 9`.

As time passes, add issues and sales to the project, and settle again. The stoves and the formula can be corrected.
But a project is refused if it drops or changes an issue or a sale that's in the ledger, other than by
[amending the sale](#amending-a-sale).

## What a settlement does

1. Sales that you've edited are amended. What one was promised from a year that it drops is owed again.
2. Each new issue turns its promises into serial numbers.
3. As much of what's owed as the contracts allow is replaced from unsold stock, and then from the reserve.
   Nothing is promised or refunded yet.
4. New sales are entered. One that exceeds the unsold stock that's left is refused.
5. Each year's savings are added up exactly, by the survey and the days that each batch spends at each age, and
   rounded down.
6. If a year has more credits than that, its unsold stock is canceled, and then its reserve. The rest are voided
   from its buyers, in proportion to what they hold.
7. As many void credits as the contracts allow are replaced from unsold stock, then from the reserve, and then by
   promises. Scarce cover goes to the earliest sale first. That sale also gets as many serial numbers as it can
   without costing anybody their cover, then the next does, and so on. The promises come from the earliest years
   that can cover what's left. Earlier replacements and promises aren't moved to make room.
8. The rest are refunded at the price paid, or listed as still owed if the buyer waits.

[NOTES.md](NOTES.md) has the finer rules.

## Using the command

Every command but `init` takes `--json`. The exit code is 1 for input that's refused, 2 for a wrong option or a
file that can't be used, and 3 if output was lost. A settlement is saved even then, and repeating it prints its report.

### Previewing and settling

**A settlement can't be undone,** even if its survey was mistyped, so look at it first. `preview` saves nothing. It
prints the report that `settle` would, or with `--changes` just what would change, or with `--buyer` one buyer's part:

    tmp/main preview example/project.json example/survey.json --ledger tmp/ledger.json --changes
    tmp/main preview example/project.json example/survey.json --ledger tmp/ledger.json --buyer "Birch Bank"

If there's nothing new, the first of those says "Settling would change nothing", which is `null` in JSON.

**Settle before you send a statement.** If a preview has no ledger, or settling would change anything in it but the
currency, even for another buyer, then its new serial numbers may yet go to someone else. Its JSON then has
`"settled": false`, and its text has this line, the preview mark:

    PREVIEW: not settled, so figures and serial numbers may change

**Keep one ledger for the project's life,** since that's what stops a later survey from covering a credit again.
**An older copy or an edit by hand can't be detected,** and settling either may assign serial numbers twice. `settle`
refuses a ledger that has more than one hard link, with exit code 2, since the other names would keep the old
contents. A symbolic link is safe.

### Looking back

A settlement that changes more than the ledger's currency gets the next number, from 1. These three commands read
the ledger alone, and never change it:

    tmp/main history --ledger tmp/ledger.json
    tmp/main notice 1 --ledger tmp/ledger.json
    tmp/main statement 1 --ledger tmp/ledger.json --buyer "Birch Bank"

- `history` lists the settlements, with the credits that each canceled, voided and replaced, and its refund.
- `notice` has the refunds to pay for one settlement, and the serial numbers to transfer, void or cancel. With
  `--buyer`, it has nothing about the stock or the other buyers.
- `statement` prints a buyer's totals to date, as they stood after that settlement.

All that a ledger held before settlements were numbered counts as settlement 1, whose names are "not recorded". Its
notice covers all the earlier surveys, so **it includes any refunds that you've already paid.**

### Amending a sale

To amend a sale, edit it in the project and settle again. Years may be added to `accepts` or dropped from it, and
`if_not_replaced` may go from `wait` to `refund`, but not back. Any other change to a sale refuses the whole
settlement. The order of the years doesn't matter, and nor do repeats.

The sale keeps its place, its serial numbers and its refunds. But **a promise from a dropped year is taken back,**
and is covered afresh on the new terms, which may mean a refund. In the notice, the sale begins with whichever of
these lines apply:

    amended  accepts 2023, 2025 (was 2023)
    amended  no longer waits

In JSON, it has `"amended": {"accepts": {"before": [2023], "after": [2023, 2025]}, "no_longer_waits": true}`,
with no `accepts` if the years are the same.

### Buyers' names

Names that differ only in case or surrounding spaces are one buyer. Case is as Unicode has it, whatever the
language, so "Weiß" and "Weiss" are one buyer, and "Işık" and "IŞIK" are two.

**A name can't be corrected once it's settled.** So a sale that would add a buyer is refused if the name equals an
earlier buyer's once case, all spaces and all invisible characters are ignored, or if it has a character that a
statement would print as �, such as a tab or a direction mark. Buyers who are already in a ledger may buy again.

## Using the library

Another Stet project can add this folder, and then use all that's in [cookstove.stet](cookstove.stet).
To try it, set `COOKSTOVE` to this folder's full path, and start a project somewhere else:

```sh
stet new credits tool empty
cd credits
stet add "$COOKSTOVE" carbon/cookstove
cp "$COOKSTOVE/example/project.json" "$COOKSTOVE/example/survey.json" .
```

Put this in its src/main.stet:

```stet
import error
import file_details
import io
import json
import carbon/cookstove { Ledger, Project, Report, Survey }

fn main() {
  if Env.args() is [word] and word == "init" {
    return io.save_new("ledger.json", cookstove.encode_ledger(Ledger.new()))
  }

  project = json.decode_strict<Project>(io.read("project.json"))
  survey = json.decode_strict<Survey>(io.read("survey.json"))

  // `update` keeps other runs from changing the ledger between the read and the save.
  var output = ""
  io.update("ledger.json", saved => {
    // To start afresh here would hand out the same serial numbers again.
    contents = saved else fail io.error("ledger.json", :missing)

    // So would a second hard link, since the save leaves it with the old contents.
    if file_details.metadata("ledger.json", follow: true)?.links != 1 {
      fail error.other("ledger.json has more than one hard link")
    }

    revision = project.revise(survey, cookstove.decode_ledger(contents))
    output = cookstove.report_text(Report.new(project, survey, revision, saved: revision.ledger))
    cookstove.encode_ledger(revision.ledger).into_bytes()
  })

  // The report says that it's settled, so it goes out only once the ledger is saved.
  io.write_stdout(output)
}
```

Then let it use those files, create the ledger, and settle the survey, which prints the example's report:

```sh
stet needs --fix
stet run -- init
stet run
```

For a preview, save nothing, and give `Report.new` the ledger that you read as `saved`, or `none` if
there's no ledger. `json.encode(report)` gives the JSON. The command and the library share one ledger format.

`Project.revise` numbers the settlement. `cookstove.history(saved)` lists those in a saved ledger, and
`Settlement.recorded(saved, number)` gives one of them. `Settlement.preview(project, survey, saved)` gives
the one that settling would record, if any. Either has a `Notice.new`, a `BuyerNotice.new` and a
`statement_for`. This src/main.stet prints what the three commands above do:

```stet
import io
import carbon/cookstove { Notice, Settlement }

fn main() {
  saved = cookstove.decode_ledger(io.read("ledger.json"))
  io.write_stdout(cookstove.history_text(cookstove.history(saved)))

  first = Settlement.recorded(saved, 1)
  io.write_stdout(cookstove.notice_text(Notice.new(first)))
  io.write_stdout(cookstove.past_statement_text(first, first.statement_for("Birch Bank")))
}
```

## What's proved

`stet prove` proves these for every input, and `stet prove --list-claims` gives their exact wording.

**Within any one ledger,** even one that's read from a file:

- No serial number goes to two buyers, or comes back once it's void or canceled.
- A replacement is from a year that the contract accepted at the time, and a promise from one that it still accepts.
- Every void credit is covered once or is owed, and each sale's credits add up to what was bought.
- No issue or sale is entered twice. Issues and the currency never change, and a sale changes only by amendment.
- No refund is taken back, an amendment voids nothing, and a buyer who waits isn't refunded.

**In each settlement,** given the credits that the survey supports:

- The ledger ends with just the project's issues and sales, and earlier settlements read back as they did.
- Each year loses exactly its excess: unsold stock first, then the reserve, and then its buyers in proportion, to
  within one credit each.
- No more is promised from a year than its forecast.
- Nobody gets a new refund or is left waiting while a year that they accept has credits to spare, and only a buyer
  who chose to wait is left owed.
- No new sale is made from a year that a buyer who is owed credits accepts. New sales come before the survey, so
  this doesn't protect a buyer whose credits or promise that same survey takes away.

**In reports and notices,** before they're turned into text or JSON:

- A report lists every debt, and every sale once, under its own buyer, with the ledger's figures and serial numbers.
- A statement with no preview mark has only serial numbers that are in the saved ledger, under that sale.
- A notice has just what differs between the ledgers before and after its settlement: each sale's serial numbers,
  promises, refund, debt and terms, and the canceled stock.
- A sale's refund is its price times the credits refunded, and a buyer's is the total of their sales'.

Two more rules are checked on every run: a report's figures for the cover add up, and the ledger accepts each entry
that a settlement makes. If not, the run panics, and nothing is saved.

## What's only tested

Most of these are tested over randomly drawn histories of issues, sales, amendments and surveys.

- The credits that a survey supports are worked out correctly, from the formula and the stoves' ages.
- A valid project is accepted and settles without a panic, a mistake or a bad name in one is refused, and
  repeating a survey changes nothing.
- Cover is shared out as steps 2, 3 and 7 say, and odd credits and promises follow NOTES.md. This is compared with
  a plain version in src/model.tests.
- The text and the JSON show what the ledger holds, and so do the history, a report's figures for each year and
  a notice's issues. A buyer gets one statement, and a notice for one buyer leaves none of their sales out.
- The command and the notices use the ledgers that were really saved, the preview mark appears just when it
  should, and a preview shows what settling then records.
- The right settlements get a number, and a sale's notices add up to its statement.
- The ledger's file reads back, survives a crash or two settlements at once, and isn't settled through a hard
  link. Older ledgers open.
- The commands and the programs on this page work as they're shown.

## Speed and limits

One survey of 100,000 sales and 3,000 batches takes a second or two, and about 400 MB, even if it amends them all.

Wear may compound daily, as in `0.9999^(365*age)`, and 3,000 batches over ten years still take a second or two at
most. But if a formula has two such powers, and thousands of batches each have a different `w`, combine the powers
first, as in `w * (a^(365*age) * b^(365*age))`. Otherwise it can take a minute.

With 100,000 sales and 200 settlements, `history`, `notice` and `statement` take about a second and 1 GB, on a
ledger of 80 MB. Time and memory grow with the file. If every one of those settlements voids and refunds credits of
every sale, it's 810 MB, and they take 6 to 11 seconds and up to 12 GB.

A formula may nest 200 deep, and a power in it may have 65,536 bits and an exponent no larger than that. The total
of credits, and of cents paid, has to fit in 63 bits.
