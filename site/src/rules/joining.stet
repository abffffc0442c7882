// Puts each rerun lane in a row with its plant's first lane. Only their wells count, since she may
// have named them anything.
import ./rerun { Choice }
import ./sample { Sample, Samples }

pub spec fn is_before(a: Sample, b: Sample) -> Bool {
  if a.run == b.run { a.lane < b.lane } else { a.run == :first }
}

// With two lanes at one well, it's unclear which of them is the plant.
fn is_alone(sample: Sample, run: [Sample]) -> Bool {
  run.all(other => other.number != sample.number or other.lane == sample.lane)
}

fn are_partners(a: Sample, b: Sample, first: [Sample], again: [Sample], choice: Choice) -> Bool {
  choice.source_of(b.number) == a.number and is_alone(a, first) and is_alone(b, again)
}

// `first` and `again` are the plants' lanes on each run. A rerun lane that can't join comes last.
pub fn join(first: [Sample], again: [Sample], choice: Choice) -> List<Samples> {
  joined = first.map(a => match again.first_where(b => are_partners(a, b, first, again, choice)) {
    some(b) => Samples([a, b])
    none => Samples([a])
  })

  strays = again.filter(b => not first.any(a => are_partners(a, b, first, again, choice)))
  joined + strays.map(b => Samples([b]))
}
