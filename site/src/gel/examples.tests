// Whole scorings of generated gels, for the tests to share.
import ../rules/analysis { Analysis }
import ../rules/examples as small { change_lane, part_of, scoring_of, with_rerun }
import ../rules/scoring { Scoring }
import ./assist { find_all_bands, label_references, outline_wells }
import ./gel { Gel, GelId }
import ./photo { Photo }
import ./review { Flags, concerns_about }
import ./survey { sightings }

// The gel that the page starts with.
pub const gel_one = Gel(GelId { number: 1, quality: :typical })

// What the page's three helping buttons leave.
pub fn assisted(gel: Gel) -> Scoring {
  var part = part_of([])
  outline_wells(edit part, gel)
  find_all_bands(edit part, Photo.of(gel))
  label_references(edit part, gel)
  scoring_of(part.lanes)
}

// Scores a gel as a careful person would: with the page's help, and failing the lanes that failed.
pub fn scored(gel: Gel) -> Scoring {
  var scoring = assisted(gel)
  for at, well in gel.wells {
    has_failed = well.load is :plant(plant) and plant.condition != :sound
    change_lane(edit scoring, :first, at, it => it.is_failed = has_failed)
  }

  scoring
}

// Reruns the plants in these wells, and scores the rerun with the page's help.
pub fn rerun_of(gel: Gel, scoring: Scoring, wells: [Int]) -> Scoring {
  with_rerun(scoring, wells, assisted(gel.rerun(small.choice_of(wells))).lanes)
}

// The flags of both runs. `gel` is the first run's.
pub fn flags_of(gel: Gel, scoring: Scoring) -> Flags {
  analysis = Analysis.of(scoring)
  again = scoring.rerun.map(made => {
    second = gel.rerun(made.choice)
    concerns_about(made.lanes, analysis, second, sightings(second, Photo.of(second)))
  })

  Flags {
    first: concerns_about(scoring.lanes, analysis, gel, sightings(gel, Photo.of(gel))),
    rerun: again else [],
  }
}
