import random
import ./samples { survey }

fn batch(installed: Str, stoves: Size) -> Batch {
  Batch { id: "from {installed}", installed: Date.read(installed) else panic("a date"), stoves }
}

fn stoves(formula: Str, batches: [Batch]) -> Stoves {
  Stoves { formula, life_years: 3, batches: copy batches }
}

fn earned(formula: Str, batches: [Batch], years: [Year]) -> List<Credits> {
  stoves(formula, batches).earnings(survey([90, 70, 40]), years).values()
}

test "stoves earn less as they age, and nothing outside their life" {
  years: List<Year> = [2020, 2021, 2022, 2023, 2024]
  expect earned("2 * usage", [batch("2021-01-01", 100)], years) == [0, 180, 140, 80, 0]
}

test "a year is split at the anniversary" {
  // 1 December leaves 31 days: 31 * 9 in the first year, and 334 * 9 + 31 * 7 in the second.
  expect earned("usage", [batch("2021-12-01", 3650)], [2021, 2022]) == [279, 3223]
}

test "a year is rounded down once, exactly" {
  halves = [batch("2020-01-01", 1), batch("2021-01-01", 1)]
  expect earned("usage", halves, [2021]) == [1]
  expect earned("usage / 0.9 * 0.57", [batch("2021-01-01", 100)], [2021]) == [57]
}

test "a batch's parameters override the project's, and its losses count" {
  leaky = Batch {
    ..batch("2020-01-01", 10),
    parameters: Map.of_pairs([("saved", Fraction.whole(-1))]),
  }

  project = Stoves {
    ..stoves("usage * saved", [leaky, batch("2021-01-01", 10)]),
    parameters: Map.of_pairs([("saved", Fraction.whole(3))]),
  }

  expect project.earnings(survey([90, 70]), [2020, 2021]).values() == [0, 20]
}

test "a batch may set a parameter that only the formula has, or only the project" {
  own = Batch {
    ..batch("2021-01-01", 10),
    parameters: Map.of_pairs([("saved", Fraction.whole(2))]),
  }

  expect earned("usage * saved", [own], [2021]) == [18]

  unused = Stoves { ..stoves("usage", [own]), parameters: own.parameters }
  expect unused.earnings(survey([90]), [2021]).values() == [9]
}

test "input that has no honest answer is refused" {
  one = batch("2021-01-01", 10)
  expect earned("2", [one], [2021]) fails :usage_ignored
  expect earned("usage *", [one], [2021]) fails :bad_formula(_)
  expect earned("usage / age", [one], [2021]) fails :no_savings(_, 2021, :division_by_zero)
  expect earned("usage", [one, one], [2021]) fails :repeated_batch(_)
  expect earned("usage * 1e30", [one], [2021]) fails :too_many_credits(2021)
  expect stoves("usage", [one]).earnings(survey([90]), [2022]) fails :no_usage(_, 2022, 1)

  shadowing = Batch { ..one, parameters: Map.of_pairs([("usage", Fraction.whole(1))]) }
  expect earned("usage", [shadowing], [2021]) fails :reserved_name("usage")
  expect json.try_decode<Survey>(
    `{"name":"s","usage_by_age":[{}]}`.replace("\{}", each("1.01", "-0.1"))
  ) is none
}

type DayOffset = Int where 0 <= it < 1461
type NearbyYear = Int where 2019 <= it <= 2027

// Adds up `usage * (year - 2000 - age)` a day at a time, in whole percent.
fn day_by_day(installed: Date, count: Int, year: Year) -> Int {
  days = Date { year, month: 1, day: 1 }.through(Date { year, month: 12, day: 31 })
  birthday = if (installed.month, installed.day) == (2, 29) and days.size == 365 {
    28
  } else {
    installed.day
  }

  var total = 0
  for day in days {
    age = year
      - installed.year
      - if (day.month, day.day) < (installed.month, birthday) { 1 } else { 0 }
    if 0 <= age < 3 { total += count * [90, 70, 40][age] * (year - 2000 - age) }
  }

  total / (100 * days.size)
}

test "agrees with a count of each day" (offset: DayOffset, count: u16, year: NearbyYear) {
  installed = Date { year: 2020, month: 1, day: 1 }.plus_days(offset) else panic("a date")
  expect earned("usage * (year - 2000 - age)", [batch("{installed}", count)], [year])
    == [day_by_day(installed, count, year)]
}

test "a stove from 29 February turns older on the 28th" {
  // 58 days at 90%, and 307 at 70%.
  expect earned("usage", [batch("2020-02-29", 3650)], [2021]) == [58 * 9 + 307 * 7]
}

test "the first and last years of the calendar work" {
  expect earned("usage", [batch("0000-01-01", 10), batch("9999-01-01", 10)], [0, 9999]) == [9, 9]
}

// Works out each batch's savings at each age afresh, and adds them up one by one.
fn batch_by_batch(project: Stoves, year: Year) -> Int? {
  var total = Fraction.whole(0)
  for one in project.batches {
    for spell in spells(one.installed, year).filter(spell => spell.age < project.life_years) {
      values = project.values(survey([90, 70, 40]), one, year, spell.age)
      var memo = Memo.new()
      yearly = Formula.parse(project.formula).evaluate(values, edit memo)
      total = total.plus(yearly.times(Fraction.ratio(one.stoves * spell.days, days_in(year))))
    }
  }

  total.floor()
}

test "batches that share an age or some of their parameters each earn their own" (seed: u64) {
  var rng = random.new(seed)
  batches = List.filled_by(8, at => {
    var one = batch("{2020 + rng.below(2)}-0{1 + rng.below(3)}-01", rng.below(100_000))
    one.id = "{at}"
    for name in ["w", "wear"].filter(_ => rng.below(2) == 0) {
      one.parameters[name] = Fraction.whole(1 + rng.below(2))
    }

    one
  })

  project = Stoves {
    ..stoves("usage * w * (1 - wear/1000)^(120*age) * 0.999^(120 + year - 2020)", batches),
    parameters: Map.of_pairs([("w", Fraction.whole(2)), ("wear", Fraction.whole(3))]),
  }

  for year, credits in project.earnings(survey([90, 70, 40]), [2021, 2022, 2023]) {
    expect credits == batch_by_batch(project, year)
  }
}
