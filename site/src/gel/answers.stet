// Marks a scoring against the truth, which is known because the gel was made up.
import ../rules/analysis { Analysis }
import ../rules/pairs { Pair, Verdict }
import ../rules/scoring { Scoring }
import ./gel { Gel, Well }

pub table Outcome | label: Str   | explanation: Str {
  found           | "Found"      | "They really are the same plant."
  hidden          | "Hidden"     | "They're the same plant, but there's too little data to show it."
  missed          | "Missed"     | "They're the same plant, but the scoring tells them apart. Look for a failed lane or a wrong mark."
  lookalike       | "Look-alike" | "They're different plants, but nothing that's been scored shows it."
}

// The names are those on the loading sheet.
pub data Answer { first: Text, second: Text, outcome: Outcome }

// Lanes are matched to wells by where they are, since they may have been renamed.
fn verdict_on(a: Well, b: Well, scoring: Scoring, analysis: Analysis) -> Verdict? {
  (lane_a, lane_b) = (try scoring.lane_at(a.x), try scoring.lane_at(b.x))
  first = try analysis.table.find(:first, lane_a)
  second = try analysis.table.find(:first, lane_b)
  if first == second { return none }
  Pair.of(analysis.table, first, second).verdict()
}

table outcome(are_duplicates: Bool, verdict: Verdict?) -> Outcome? {
  true  | some(:identical) or some(:match_with_gaps) => :found
  false | some(:identical) or some(:match_with_gaps) => :lookalike
  true  | some(:different) => :missed
  true  | _                => :hidden
  false | _                => none
}

// An answer for each pair of true duplicates, and for each other pair that looks like one.
pub fn answers(gel: Gel, scoring: Scoring, analysis: Analysis) -> List<Answer> {
  duplicates = gel.true_duplicates()
  var found = List<Answer>()
  for i, a in gel.wells {
    for b in gel.wells[i + 1..] {
      if a.load is :ladder or b.load is :ladder { continue }
      (first, second) = (a.name(), b.name())
      verdict = verdict_on(a, b, scoring, analysis)
      if outcome(duplicates.has((first, second)), verdict) is some(it) {
        found.push(Answer { first, second, outcome: it })
      }
    }
  }

  found.sorted_by(answer => Int(answer.outcome))
}
