// Makes up a garden's collection of one species, in which a few plants are clones of others.
import random { Rng }

// `brightness` is from 0 to 1, and `blur` is 1 for a sharp band.
pub data Fragment { size: F64, brightness: F64, blur: F64 = 1.0 }

// A failed sample leaves an empty lane, or a smear with only its smallest bands.
pub type Condition = sound | blank | degraded

// `genotype` says which of the species' possible bands the plant really has. `fresh` is what
// a new sample of it would show, with no band lost or faint.
pub data Plant {
  accession: Text,
  genotype: List<Bool>,
  condition: Condition,
  fragments: List<Fragment>,
  fresh: List<Fragment>,
}

pub fn Plant.resampled(self) -> Plant { Plant { ..self, condition: :sound, fragments: @fresh } }

// One of the bands that a plant of this species may have.
data Locus { size: F64, frequency: F64, brightness: F64 }

const locus_count = 15

// Both of these are outside every ladder's range.
const oversized = Fragment { size: 2380.0, brightness: 0.4 }
const primer_dimer = 68.0

pub fn collect(
  edit rng: Rng,
  initials: Str,
  count: Size,
  faint_share: F64,
  failures: Int,
) -> List<Plant> {
  loci = List.filled_by(locus_count, i => new_locus(edit rng, i))
  var genotypes = genotypes_for(edit rng, loci, count)
  rng.shuffle(edit genotypes)

  var conditions = List.filled(count, Condition.sound)
  for i in 0..failures {
    conditions[i] = if i == 0 { :degraded } else { :blank }
  }

  rng.shuffle(edit conditions)

  var collection = List<Plant>(), number = 100
  for i, genotype in genotypes {
    number += 1 + rng.below(50)
    fragments = amplify(edit rng, loci, genotype, conditions[i], faint_share)
    collection.push(Plant {
      accession: "{initials}{number}",
      genotype,
      condition: conditions[i],
      fragments,
      fresh: fresh_fragments(loci, genotype),
    })
  }

  collection
}

fn between(edit rng: Rng, low: F64, high: F64) -> F64 { low + (high - low) * rng.float() }

// The loci are spread from about 1350 bp down to 175, and every plant has each fifth one.
fn new_locus(edit rng: Rng, index: Int) -> Locus {
  Locus {
    size: 1350.0 * (-0.146 * F64(index) + between(edit rng, -0.015, 0.015)).exp(),
    frequency: if index % 5 == 2 { 1.0 } else { between(edit rng, 0.25, 0.6) },
    brightness: between(edit rng, 0.45, 0.9),
  }
}

fn differences(a: [Bool], b: [Bool]) -> Int {
  List.filled_by(a.size, i => a[i] != b[i]).count(it => it)
}

// Most are unrelated. Two or three are clones, and one is a sibling that differs by a single band.
fn genotypes_for(edit rng: Rng, loci: [Locus], count: Size) -> List<List<Bool>> {
  clones = 2 + rng.below(2)
  var genotypes = List<List<Bool>>()
  while genotypes.size < count - clones - 1 {
    drawn = loci.map(locus => rng.chance(locus.frequency))
    if genotypes.all(other => differences(other, drawn) >= 2) { genotypes.push(drawn) }
  }

  for i in 0..clones { genotypes.push(copy genotypes[i]) }
  var sibling = copy genotypes[clones]
  changed = 5 * rng.below(3) + 3
  sibling[changed] = not sibling[changed]
  genotypes + [sibling]
}

fn amplify(
  edit rng: Rng,
  loci: [Locus],
  genotype: [Bool],
  condition: Condition,
  faint_share: F64,
) -> List<Fragment> {
  var fragments = List<Fragment>()
  if condition != :sound or rng.chance(0.3) {
    fragments.push(Fragment { size: primer_dimer, brightness: 0.4, blur: 1.5 })
  }

  if condition == :blank { return fragments }
  if condition == :sound and genotype[0] { fragments.push(oversized) }

  amount = between(edit rng, 0.75, 1.1)
  for i, locus in loci {
    if not genotype[i] or (condition == :degraded and i < 12) { continue }
    brightness = if rng.chance(faint_share) {
      between(edit rng, 0.06, 0.1)
    } else {
      locus.brightness * amount
    }

    fragments.push(Fragment { size: locus.size, brightness })
  }

  fragments
}

fn fresh_fragments(loci: [Locus], genotype: [Bool]) -> List<Fragment> {
  var fragments = List<Fragment>()
  if genotype[0] { fragments.push(oversized) }
  for i, locus in loci {
    if genotype[i] {
      fragments.push(Fragment { size: locus.size, brightness: locus.brightness })
    }
  }

  fragments
}
