import ../rules/analysis { Analysis }
import ../rules/examples { choice_of, scoring_of }
import ../rules/lane { Lane, Outline }
import ./photo { Photo }

test "an id always makes the same gel, and the next number makes another" {
  id = GelId { number: 7, quality: :typical }
  expect Gel(id) == Gel(id)
  expect Gel(id).wells != Gel(GelId { ..id, number: 8 }).wells
}

test "every gel has four ladders, distinct accessions, and two or three duplicates" (id: GelId) {
  gel = Gel(id)
  expect gel.wells.count(well => well.load is :ladder) == 4
  expect Set.of(gel.wells.map(well => well.name())).size == 17
  expect 2 <= gel.true_duplicates().size <= 3
}

test "every fragment stays on the gel, and smaller ones travel farther" (id: GelId) {
  gel = Gel(id)
  for well in gel.wells {
    fragments = gel.fragments_in(well).sorted_by(fragment => -fragment.size)
    depths = fragments.map(fragment => gel.depth_of(fragment.size, F64(well.x)))
    expect depths == depths.sorted()
    expect depths.all(depth => F64(well_depth + 30) < depth < F64(frame.height - 20))
  }
}

// Saved marks are positions on the picture. If this fails, a saved scoring would be loaded onto a
// different gel, so give state/notebook.stet a new storage key before you change these numbers.
test "each gel's bands stay where they were when scorings of it were saved" {
  totals = Quality.all.map(quality => {
    var total = 0.0
    for number in [1, 2, 3, 50, 9999] {
      gel = Gel(GelId { number, quality })
      for well in gel.wells {
        x = F64(well.x)
        total += x * gel.fragments_in(well).sum(fragment => gel.depth_of(fragment.size, x))
      }
    }

    total.to_fixed(0)
  })

  expect totals == ["190288410", "185337504", "185189209"]
}

test "wherever a nameless lane is, it's called after the nearest well, or the left one on a tie" {
  wells = Gel(GelId { number: 1, quality: :typical }).wells
  for left in 0..=frame.width {
    for width in [12, 13, 48, 301] {
      outline = Outline.of(left, left + width) else continue
      distances = wells.map(well => (F64(well.x) - F64(left) - F64(width) / 2.0).abs())
      nearest = distances.find_where(it => distances.all(other => it <= other)) else panic("one is")
      expect Analysis.of(scoring_of([Lane(outline)])).table.rows[0].name() == "Lane {nearest + 1}"
    }
  }
}

test "a rerun has the ladders where they were, and fresh samples of the chosen plants from the left" (
  id: GelId,
  ticks: [Bool; 16],
) {
  gel = Gel(id)
  places = [1, 2, 3, 4, 5, 7, 8, 9, 10, 11, 12, 14, 15, 16, 17, 18]
  chosen = places.filter(at => ticks[places.find(at) else panic("it's there")])
  again = gel.rerun(Choice.of(chosen.map(at => at + 1)) else return)
  expect again.ladder == gel.ladder and [0, 6, 13, 19].all(at => again.wells[at] == gel.wells[at])
  expect again.tilt != gel.tilt and again.travel > 1.05
  for i, at in places {
    well = again.wells[at]
    source = chosen.get(i) else {
      expect well.load is :empty
      continue
    }

    (:plant(plant), :plant(was)) = (well.load, gel.wells[source].load) else panic("it's a plant")
    expect (plant.accession, plant.genotype) == (was.accession, was.genotype)
    expect plant.condition == :sound and plant.fragments.all(it => it.brightness >= 0.4)
    expect plant.fragments.count(it => it.size < 2000.0) == plant.genotype.count(it => it)
  }

  for well in again.wells {
    depths = again.fragments_in(well).map(it => again.depth_of(it.size, F64(well.x)))
    expect depths.all(depth => F64(well_depth + 30) < depth < F64(frame.height - 20))
  }
}

fn checksum(gel: Gel) -> Int {
  var sum = 0
  for pixel in Photo.of(gel).pixels { sum = (sum * 31 + pixel) % 1_000_000_007 }
  sum
}

// Saved marks are positions on these pictures, so a change to any of them needs a new storage key.
test "the same gel and the same choice always make the same picture" {
  gels = Quality.all.map(quality => Gel(GelId { number: 5, quality }))
  expect gels.map(checksum) == [450532519, 934853611, 583320360]
  expect gels.map(gel => checksum(gel.rerun(choice_of([2, 10, 19]))))
    == [696244104, 34623506, 2226752]
}
