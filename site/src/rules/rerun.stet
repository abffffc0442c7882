// A second run of some of a gel's plants, on a gel of its own.
import json { Json }
import ./frame { plant_wells }
import ./lane { Lane }

pub table Run | label: Str  | prefix: Str {
  first       | "First run" | ""
  rerun       | "Rerun"     | "R"
}

// What a lane or a well of this run is called, as in "19" or "R10".
pub fn Run.numbered(self, number: Int) -> Text { "{@prefix}{number}" }

// The plants that are run again, by the numbers of their wells on the first run.
pub type Choice { pub readonly wells: List<Int> }
  // allow(slow-guard): a gel has only sixteen plants.
  claim not @wells.is_empty() and @wells.all(well => plant_wells.has(well))

  // allow(slow-guard): a gel has only sixteen plants.
  claim every later in 0..@wells.size {
    every earlier in 0..later { @wells[earlier] < @wells[later] }
  }

pub Choice is Json

// Puts them in the loading sheet's order. Returns none unless there's a plant among them.
pub fn Choice.of(ticked: [Int]) -> Choice? {
  claim (result is none) == not ticked.any(well => plant_wells.has(well))
  claim if result is some(choice) {
    every well: Int {
      choice.wells.has(well) == (ticked.has(well) and plant_wells.has(well))
    }
  }

  wells = plant_wells.filter(well => ticked.has(well))
  if wells.is_empty() { none } else { Choice { wells } }
}

// The first run's well that has the same plant as this well of the rerun. The plants fill the wells
// from the left, so it's none for a ladder's well, or for one that's left empty.
pub fn Choice.source_of(self, number: Int) -> Int? { @wells.get(try plant_wells.find(number)) }

// The rerun's well for the plant that's in this well of the first run, if it was chosen.
pub fn Choice.well_for(self, source: Int) -> Int? { plant_wells.get(try @wells.find(source)) }

pub type Rerun { pub readonly choice: Choice, pub readonly lanes: List<Lane> }
  // allow(slow-guard): no more than a hundred lanes fit across the gel.
  claim every later in 0..@lanes.size {
    every earlier in 0..later { @lanes[earlier].outline.right <= @lanes[later].outline.left }
  }

pub Rerun is Json

pub fn Rerun.new(choice: Choice, lanes: [Lane]) -> Rerun {
  proved require every later in 0..lanes.size {
    every earlier in 0..later { lanes[earlier].outline.right <= lanes[later].outline.left }
  }

  Rerun { choice, lanes }
}

test "the plants fill the wells from the left in the sheet's order, and pass over the ladders" {
  choice = Choice.of([19, 2, 16, 5, 9, 11, 2, 7]) else panic("it has plants")
  expect List.filled_by(9, i => choice.source_of(i + 1)) == [none, 2, 5, 9, 11, 16, none, 19, none]
  expect [2, 3, 7, 19].map(source => choice.well_for(source)) == [2, none, none, 8]
  expect Choice.of([]) is none and Choice.of([1, 21]) is none
}
