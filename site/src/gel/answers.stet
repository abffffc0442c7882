// Marks a scoring against the truth, which is known because the gel was made up.
import ../rules/analysis { Analysis }
import ../rules/frame { well_middle }
import ../rules/pairs { Pair, Verdict }
import ../rules/rerun { Run }
import ../rules/scoring { Scoring }
import ./gel { Gel }

pub table Outcome | label: Str   | explanation: Str {
  found           | "Found"      | "They really are the same plant."
  hidden          | "Hidden"     | "They're the same plant, but there's too little data to show it."
  missed          | "Missed"     | "They're the same plant, but the scoring tells them apart. Look for a failed lane or a wrong mark."
  lookalike       | "Look-alike" | "They're different plants, but nothing that's been scored shows it."
}

// The names are those on the loading sheet.
pub data Answer { first: Text, second: Text, outcome: Outcome }

// Lanes are matched to wells by where they are, since they may have been renamed.
fn row_at(run: Run, x: Int, scoring: Scoring, analysis: Analysis) -> Size? {
  analysis.table.find(run, try scoring.lane_at(run, x))
}

// A plant with no lane on the first run may still have one on the rerun.
fn row_of(number: Int, scoring: Scoring, analysis: Analysis) -> Size? {
  row_at(:first, well_middle(number), scoring, analysis) else {
    again = try (try scoring.rerun).choice.well_for(number)
    return row_at(:rerun, well_middle(again), scoring, analysis)
  }
}

// `a` and `b` are the numbers of two wells on the first run.
fn verdict_on(a: Int, b: Int, scoring: Scoring, analysis: Analysis) -> Verdict? {
  (first, second) = (try row_of(a, scoring, analysis), try row_of(b, scoring, analysis))
  if first == second { return none }
  Pair.of(analysis.table, first, second).verdict()
}

table outcome(are_duplicates: Bool, verdict: Verdict?) -> Outcome? {
  true  | some(:identical) or some(:match_with_gaps) => :found
  false | some(:identical) or some(:match_with_gaps) => :lookalike
  true  | some(:different) => :missed
  true  | _                => :hidden
  false | _                => none
}

// An answer for each pair of true duplicates, and for each other pair that looks like one. `gel`
// is the first run.
pub fn answers(gel: Gel, scoring: Scoring, analysis: Analysis) -> List<Answer> {
  duplicates = gel.true_duplicates()
  var found = List<Answer>()
  for i, a in gel.wells {
    for j, b in gel.wells {
      if j <= i or a.load is :ladder or b.load is :ladder { continue }
      (first, second) = (a.name(), b.name())
      verdict = verdict_on(i + 1, j + 1, scoring, analysis)
      if outcome(duplicates.has((first, second)), verdict) is some(it) {
        found.push(Answer { first, second, outcome: it })
      }
    }
  }

  found.sorted_by(answer => Int(answer.outcome))
}
