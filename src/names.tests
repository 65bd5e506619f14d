// A buyer has one statement, under a name that can be read, however that name was pasted.
import random
import ./ledger { Ledger }
import ./printed
import ./project { Project, Revision }
import ./report { Report }
import ./samples { issue, ledger_of, project_of, sale, survey }
import ./values { Name }

fn sales_to(buyers: [Text]) -> List<Sale> {
  List.filled_by(buyers.size, at => Sale { ..sale("S-{at}", 2021, 1), buyer: Name(buyers[at]) })
}

fn project_with(buyers: [Text]) -> Project { project_of([issue(2021, 100)], sales_to(buyers)) }

// A ledger that already has these buyers, whether or not they could be added today.
fn ledger_with(buyers: [Text]) -> Ledger {
  var ledger = ledger_of([issue(2021, 100)], sales_to(buyers))
  ledger.record(:currency("USD"))
  ledger
}

fn is_accepted(old_buyers: [Text], new_buyers: [Text]) -> Bool {
  project = project_with(old_buyers + new_buyers)
  _ = project.revise(survey([100]), ledger_with(old_buyers)) catch _ { return false }
  true
}

fn headings(buyers: [Text]) -> List<Text> {
  revision = Revision {
    ledger: ledger_with(buyers),
    supported: Map.of_pairs([(2021, 100)]),
    forecast: Map(),
  }

  text = printed.whole_report(Report.new(project_with(buyers), survey([100]), revision, none))
  text.lines().filter_map(line => line.strip_prefix("Statement for ").map(name => "{name}"))
}

const firms: List<Text> = ["Alder Air", "Alder Aire", "Ren\u{e9}e Rail"]

const unseen: List<Text> = [
  " ",
  "\t",
  "\u{7}",
  "\u{a0}",
  "\u{ad}",
  "\u{2009}",
  "\u{200b}",
  "\u{200d}",
  "\u{200f}",
  "\u{2060}",
  "\u{3000}",
  "\u{3164}",
  "\u{fe0f}",
  "\u{feff}",
  "\u{e0020}",
]

// Spells a name in some way that a reader could take for the same.
fn pasted(name: Str, edit rng: random.Rng) -> Text {
  var spelled = ""
  accented = if rng.below(2) == 0 { name.replace("\u{e9}", "e\u{301}") } else { "{name}" }
  for letter in accented.chars {
    if letter == ' ' and rng.below(8) == 0 { continue }
    spelled.push_char(if rng.below(2) == 0 { letter.lower_ascii() } else { letter })
    if rng.below(20) == 0 { spelled.add(unseen[rng.below(unseen.size)]) }
  }

  spelled
}

test "a new sale is refused just if it would give a firm another statement, or a spoiled one" (
  seed: u64,
) {
  var rng = random.new(seed), buyers = List<Text>(), known = Set<Size>()
  old_sales = rng.below(4)
  for _ in 0..10 {
    firm = Size(rng.below(firms.size))
    buyer = pasted(firms[firm], edit rng)
    if buyers.size >= old_sales {
      added = headings(buyers + [buyer]).get(headings(buyers).size)
      is_harmful = added is some(heading) and (known.has(firm) or heading.contains("\u{fffd}"))
      expect is_accepted(buyers[..old_sales], buyers[old_sales..] + [buyer]) == not is_harmful
      if is_harmful { continue }
    }

    buyers.push(buyer)
    _ = known.add(firm)
  }
}

test "a name is refused for just the characters that its statement can't print" {
  for (first, last) in [
    (0, 0xff),
    (0x600, 0x61f),
    (0x2000, 0x206f),
    (0xfff0, 0xffff),
    (0x10fe00, 0x10ffff),
  ] {
    for code in first..=last {
      name = "Noor{Char.of(u32(code)) else panic("it's no surrogate")}"
      expect is_accepted([], [name]) == not headings([name])[0].contains("\u{fffd}")
    }
  }
}

test "Weiß and Weiss are one buyer, and Işık and IŞIK are two" {
  buyers: List<Text> = ["Weiß", "Weiss", "Işık", "IŞIK"]
  expect is_accepted([], buyers) and headings(buyers) == ["Weiß", "Işık", "IŞIK"]
}
