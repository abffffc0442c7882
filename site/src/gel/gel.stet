// Makes up a gel from its number: what was loaded in each well, and how unevenly it ran.
import math { tau }
import random { Rng }
import ../rules/frame { plant_wells, well_count }
import ../rules/ladder { Ladder }
import ../rules/rerun { Choice, Run }
import ./plants { Fragment, Plant }

// `faint_share` is the share of bands that are hard to see, and `smile` is how much slower the
// sides of the gel ran than its middle.
pub table Quality | label: Str | smile: F64 | faint_share: F64 | failures: Int | specks: Int {
  tidy            | "Tidy"     | 0.03       | 0.02             | 0             | 4
  typical         | "Typical"  | 0.08       | 0.06             | 1             | 16
  rough           | "Rough"    | 0.13       | 0.14             | 2             | 45
}

const last_number = 9999

pub type Number = Int where 1 <= it <= last_number, "Choose a whole number from 1 to 9999."

// The first number after this one that hasn't been used, going round at the end.
pub fn next_unused(after: Number, used: [Number]) -> Number {
  claim not used.has(result) or every number: Number { used.has(number) }

  for number in after + 1..=last_number {
    if not used.has(number) { return number }
  }

  for number in 1..after {
    if not used.has(number) { return number }
  }

  after
}

// The same id always makes the same gel.
pub data GelId { number: Number, quality: Quality }

pub data Species { latin: Text, common: Text, initials: Text }

const rare_species: List<Species> = [
  Species { latin: "Wollemia nobilis", common: "Wollemi pine", initials: "WN" },
  Species { latin: "Franklinia alatamaha", common: "Franklin tree", initials: "FA" },
  Species { latin: "Brighamia insignis", common: "Ālula", initials: "BI" },
  Species { latin: "Sophora toromiro", common: "Toromiro", initials: "ST" },
  Species { latin: "Nymphaea thermarum", common: "Pygmy water lily", initials: "NT" },
  Species { latin: "Ramosmania rodriguesi", common: "Café marron", initials: "RR" },
  Species { latin: "Lotus berthelotii", common: "Parrot's beak", initials: "LB" },
]

pub const well_width = 40
pub const well_depth = 76

pub type Load = ladder | plant(Plant) | empty

pub data Well { x: Int, load: Load }

pub fn Well.name(self) -> Text {
  match @load {
    :ladder => "Ladder"
    :plant(plant) => plant.accession
    :empty => ""
  }
}

// `travel` is how far the fragments ran, compared with a first run's.
pub data Gel {
  id: GelId,
  species: Species,
  ladder: Ladder,
  wells: List<Well>,
  tilt: F64,
  run: Run = :first,
  travel: F64 = 1.0,
}

fn random_tilt(edit rng: Rng, quality: Quality) -> F64 { (rng.float() - 0.5) * quality.smile * 0.6 }

pub fn Gel.new(id: GelId) -> Gel {
  var rng = random.stream(id.number, Int(id.quality))
  species = rare_species[(id.number - 1) % rare_species.size]
  var collection = plants.collect(
    edit rng,
    species.initials,
    plant_wells.size,
    id.quality.faint_share,
    id.quality.failures,
  )

  var wells = List<Well>()
  for i in 0..well_count {
    load: Load = if plant_wells.has(i + 1) { :plant(collection.remove(0)) } else { :ladder }
    wells.push(Well { x: frame.well_middle(i + 1), load })
  }

  ladder = Ladder.all[(id.number - 1) % Ladder.all.size]
  Gel { id, species, ladder, wells, tilt: random_tilt(edit rng, id.quality) }
}

// Runs fresh samples of the chosen plants, for a little longer. Any longer, and the smallest rung
// would near the end of the gel.
pub fn Gel.rerun(self, choice: Choice) -> Gel {
  var rng = random.stream(@id.number, 200 + Int(@id.quality))
  wells = List.filled_by(well_count, i => Well { ..@wells[i], load: @rerun_load(i + 1, choice) })
  tilt = random_tilt(edit rng, @id.quality)
  Gel { ..self, wells, tilt, run: :rerun, travel: 1.06 + 0.05 * rng.float() }
}

fn Gel.rerun_load(self, number: Int, choice: Choice) -> Load {
  if @wells[number - 1].load is :ladder { return :ladder }
  source = choice.source_of(number) else return :empty
  :plant(plant) = @wells[source - 1].load else panic("only plants can be chosen")
  :plant(plant.resampled())
}

pub fn Gel.loaded_wells(self) -> List<Well> { @wells.filter(well => well.load is not :empty) }

pub fn Gel.fragments_in(self, well: Well) -> List<Fragment> {
  match well.load {
    :empty => []
    :plant(plant) => plant.fragments
    :ladder => @ladder.sizes().map(size => Fragment {
      size: F64(size),
      brightness: if size == 500 or size == 800 and @ladder == :mass { 0.95 } else { 0.6 },
    })
  }
}

// The well that a lane with this middle runs from.
pub fn Gel.well_at(self, x: Int) -> read Well? {
  @wells.first_where(well => (well.x - x).abs() <= well_width / 2)
}

// How far a fragment ran. It's close to a logarithm, but bunches up at each end as a real gel does.
pub fn Gel.depth_of(self, size: F64, x: F64) -> F64 {
  share = (2500.0 / size).ln() / (2500.0 / 65.0).ln()
  distance = 45.0 + 570.0 * (share - 0.03 * (share * tau).sin())
  side = 2.0 * x / F64(frame.width) - 1.0
  speed = 1.0 - @id.quality.smile * side * side + @tilt * side
  F64(well_depth) + distance * speed * @travel
}

// The accessions of each two plants that really are the same, in the order of their wells.
pub fn Gel.true_duplicates(self) -> List<(Text, Text)> {
  var earlier = List<Plant>(), found = List<(Text, Text)>()
  for well in @wells {
    :plant(plant) = well.load else continue
    for other in earlier {
      if other.genotype == plant.genotype { found.push((other.accession, plant.accession)) }
    }

    earlier.push(plant)
  }

  found
}
