// Where the settlements are in a journal, and why later entries leave them there.
part of settlement

// A settlement is the same whatever is settled later, and so are its notice and its statements.
pub proof fn settlements_last(earlier: Ledger, later: Ledger, number: Int) {
  require later.extends(earlier) and later.begins_anew(earlier)
  claim if Settlement.recorded(earlier, number) succeeds {
    identical(Settlement.recorded(later, number), Settlement.recorded(earlier, number))
  }

  bounds_last(earlier.journal, later.journal)
}

// Where each settlement starts and ends in a journal.
spec fn bounds(journal: [Entry]) -> [(Int, Int)] {
  claim every pair in result { 0 <= pair.0 < pair.1 <= journal.size }

  last = journal.last() else return []
  at = journal.size - 1
  earlier = bounds(journal[..at])
  if last is :currency(_) { return earlier }
  if last is :settlement(..) or earlier.size == 0 { return earlier + [(at, at + 1)] }
  earlier[..earlier.size - 1] + [(earlier[earlier.size - 1].0, at + 1)]
}

spec fn are_spans_of(found: [Span], journal: [Entry]) -> Bool {
  found.size == bounds(journal).size and every index, span in found {
    span.start == bounds(journal)[index].0
      and span.end == bounds(journal)[index].1
      and if journal[span.start] is :settlement(project, survey) {
        span.project == project and span.survey == survey
      } else {
        span.project == not_recorded and span.survey == not_recorded
      }
  }
}

proof fn bounds_last(earlier: [Entry], later: [Entry]) {
  require earlier.is_prefix_of(later)
  require later.get(earlier.size) is some(:settlement(..))
    or every at in earlier.size..later.size { later[at] is :currency(_) }
  claim bounds(earlier).is_prefix_of(bounds(later))
  claim if later.get(earlier.size) is some(:settlement(..)) {
    bounds(earlier).size < bounds(later).size
  }

  if earlier.size < later.size { bounds_last(earlier, later[..later.size - 1]) }
}
