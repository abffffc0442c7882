// A ladder is a mix of fragments of known sizes, which is run in each reference lane.
import ./scale { BasePairs }

pub table Ladder | label: Str {
  hundreds       | "100 bp ladder"
  pcr_marker     | "PCR marker"
  mass           | "Mass ladder"
}

// From the top of the gel down.
pub fn Ladder.sizes(self) -> List<BasePairs> {
  claim result.size >= 2
  claim every lower in 0..result.size {
    every upper in 0..lower { result[upper] > result[lower] }
  }

  match self {
    :hundreds => [1500, 1000, 900, 800, 700, 600, 500, 400, 300, 200, 100]
    :pcr_marker => [2000, 1500, 1000, 750, 500, 300, 150]
    :mass => [2000, 1200, 800, 400, 200, 100]
  }
}

test "no two ladders have as many rungs, so a lane with the wrong label doesn't fit" {
  expect Set.of(Ladder.all.map(ladder => ladder.sizes().size)).size == Ladder.all.size
}
