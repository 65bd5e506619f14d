// Works out how many credits the stoves earn in a calendar year, as they age.
import json { Json }
import time { Date, Year }
import ./formula { Formula, FormulaError, Memo }
import ./fraction { Fraction }
import ./values { Credits, Name }

pub type Usage = Fraction where is_share(it), "must be from 0 to 1"

// Stoves that were installed on one day. Its parameters override the project's.
pub data Batch {
  id: Name,
  installed: Date,
  stoves: Int where it >= 0,
  parameters: Map<Text, Fraction> = Map(),
}

// `formula` gives the tonnes that one installed stove saves in a whole year. It can use the
// parameters, `usage`, `age` and `year`. A stove earns nothing once it's `life_years` old.
pub data Stoves {
  formula: Text,
  parameters: Map<Text, Fraction> = Map(),
  life_years: Int where it >= 1,
  batches: List<Batch>,
}

// The share of stoves still in use at each age. The first is for a stove's first year.
pub data Survey { name: Name, usage_by_age: List<Usage> }

pub Stoves is Json
pub Survey is Json

pub type StovesError =
  | bad_formula(FormulaError)
  | usage_ignored
  | reserved_name(Text)
  | repeated_batch(Text)
  | unknown_parameter(batch: Text, name: Text)
  | no_usage(batch: Text, year: Year, age: Int)
  | no_savings(batch: Text, year: Year, reason: FormulaError)
  | too_many_credits(Year)

pub StovesError is Shown {
  fn text(self) -> Text {
    match self {
      :bad_formula(reason) => "the formula can't be read: {reason}"
      :usage_ignored => "the formula doesn't mention usage, so no survey could change it"
      :reserved_name(name) => "a parameter can't be called {name}"
      :repeated_batch(id) => "batch {id} is listed twice"
      :unknown_parameter(batch, name) =>
        "batch {batch} sets {name}, which isn't in the formula or the project's parameters"
      :no_usage(batch, year, age) =>
        "the survey has no usage for age {age}, which batch {batch} is in {year}"
      :no_savings(batch, year, reason) => "the formula fails for batch {batch} in {year}: {reason}"
      :too_many_credits(year) => "the credits for {year} are too many to count"
    }
  }
}

fn is_share(value: Fraction) -> Bool {
  not value.is_below(Fraction.whole(0)) and not Fraction.whole(1).is_below(value)
}

// Returns the whole credits that the survey supports in each of the years.
pub fn Stoves.earnings(self, survey: Survey, years: [Year]) -> Map<Year, Credits>
    fails StovesError {
  claim if succeeds {
    every year in years { result.has(year) }
  }

  claim if succeeds {
    every year, _ in result { years.has(year) }
  }

  formula = Formula.parse(@formula) catch reason { fail StovesError.bad_formula(reason) }
  if not formula.mentions("usage") { fail StovesError.usage_ignored }

  check_parameter_names(@parameters)
  var ids = Set<Text>()
  for batch in @batches {
    if not ids.add(batch.id) { fail StovesError.repeated_batch(batch.id) }
    check_parameter_names(batch.parameters)

    // A misspelled name would leave the batch with the project's figure, and void credits for good.
    for name, _ in batch.parameters {
      if not formula.mentions(name) and not @parameters.has(name) {
        fail StovesError.unknown_parameter(batch.id, name)
      }
    }
  }

  var earned = Map<Year, Credits>()
  for year in years {
    tonnes = fraction.rounded_down_sum(@tonnes_saved(formula, survey, year))
    earned[year] = whole_credits(tonnes) else fail StovesError.too_many_credits(year)
  }

  earned
}

fn check_parameter_names(parameters: Map<Text, Fraction>) {
  for name, _ in parameters {
    if name is "usage" | "age" | "year" { fail StovesError.reserved_name(name) }
  }
}

// A part of a tonne earns nothing, and nor does a year that emitted more than it saved.
fn whole_credits(tonnes: Fraction) -> Credits? {
  if tonnes.is_below(Fraction.whole(0)) { return 0 }
  Credits(try tonnes.floor())
}

// Stoves of one age with the same parameters, for which the formula is worked out just once.
data Cohort { yearly_tonnes: Fraction, stove_days: Fraction }

// Returns what each cohort saves in the year.
fn Stoves.tonnes_saved(self, formula: Formula, survey: Survey, year: Year) -> List<Fraction> {
  var cohorts = Map<(Int, List<(Text, Fraction)>), Cohort>(), memo = Memo.new()
  for batch in @batches {
    for spell in spells(batch.installed, year) {
      if spell.age >= @life_years { continue }

      key = (spell.age, batch.parameters.map((name, value) => (name, value)))
      edit cohort = cohorts.get_or_insert_by(key, () => {
        values = @values(survey, batch, year, spell.age)
        yearly_tonnes = formula.evaluate(values, edit memo) catch reason {
          fail StovesError.no_savings(batch.id, year, reason)
        }

        Cohort { yearly_tonnes, stove_days: Fraction.whole(0) }
      })

      days = Fraction.whole(batch.stoves).times(Fraction.whole(spell.days))
      cohort.stove_days = cohort.stove_days.plus(days)
    }
  }

  one_day = Fraction.ratio(1, days_in(year))
  cohorts.map((_, cohort) => cohort.yearly_tonnes.times(cohort.stove_days.times(one_day)))
}

// What the formula's names stand for, for a batch at one age.
fn Stoves.values(self, survey: Survey, batch: Batch, year: Year, age: Int) -> Map<Text, Fraction> {
  // To guess at a missing age would void or promise credits on no evidence.
  usage = survey.usage_by_age.get(age) else fail StovesError.no_usage(batch.id, year, age)

  var values = copy @parameters
  for name, value in batch.parameters { values[name] = value }
  values["usage"] = usage
  values["age"] = Fraction.whole(age)
  values["year"] = Fraction.whole(year)
  values
}

// The days of one calendar year that a stove spends at one age.
data Spell { age: Int, days: Int }

// A stove turns a year older on each anniversary, which splits the calendar year in two.
fn spells(installed: Date, year: Year) -> List<Spell> {
  claim every spell in result { spell.age >= 0 and spell.days > 0 }

  age = year - installed.year
  anniversary = installed.plus_months(12 * age) else panic("the anniversary is in `year`")
  days_before = anniversary.day_of_year() - 1
  halves = [
    Spell { age: age - 1, days: days_before },
    Spell { age, days: days_in(year) - days_before },
  ]
  halves.filter(spell => spell.age >= 0 and spell.days > 0)
}

fn days_in(year: Year) -> Int { Date { year, month: 12, day: 31 }.day_of_year() }
