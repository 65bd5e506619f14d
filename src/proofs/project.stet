// The terms for claims about a revision.
part of project

// How many of an issue's credits count as a survey begins.
spec fn before_survey(earlier: Ledger, issue: Issue) -> Int {
  if earlier.vintages.has(issue.year) { earlier.standing(issue.year) } else { issue.credits }
}
