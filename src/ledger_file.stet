// A ledger is saved as its journal. Reading it enters each entry again, so even a file that was
// edited by hand can't produce a ledger that breaks the rules.
import json { Json }
import ./ledger { Entry, Ledger, Refusal }

data Saved { journal: List<Entry> }

Saved is Json { is_saved = true }

pub data BadEntry { number: Int, reason: Refusal }

pub BadEntry is Shown {
  fn text(self) -> Text { "entry {@number} is refused: {@reason}" }
}

pub fn encode(ledger: Ledger) -> Text { json.encode(Saved { journal: ledger.journal }) + "\n" }

pub fn decode(contents: [u8]) -> Ledger {
  var ledger = Ledger.new()
  for index, entry in json.decode_saved<Saved>(contents).journal {
    ledger.record(entry) catch reason { fail BadEntry { number: index + 1, reason } }
  }

  ledger
}
