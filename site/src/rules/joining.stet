// Puts each rerun lane in a row with its plant's first lane. Only their wells count, since she may
// have named them anything.
import ./rerun { Choice, Run }
import ./sample { Sample, Samples }

pub spec fn has_lane(samples: [Sample], run: Run, at: Int) -> Bool {
  samples.any(sample => sample.run == run and sample.lane == at)
}

pub spec fn has_no_lane_twice(rows: [Samples]) -> Bool {
  every later, row in rows {
    every sample in row {
      every earlier in 0..later { not has_lane(rows[earlier], sample.run, sample.lane) }
    }
  }
}

spec fn is_before(a: Sample, b: Sample) -> Bool {
  if a.run == b.run { a.lane < b.lane } else { a.run == :first }
}

// The rows go from left to right, and a rerun lane that's by itself comes after the others.
pub spec fn are_in_order(rows: [Samples]) -> Bool {
  every later, row in rows {
    every earlier in 0..later { is_before(rows[earlier][0], row[0]) }
  }
}

pub spec fn go_across(samples: [Sample], run: Run) -> Bool {
  every later, sample in samples {
    sample.run == run and every earlier in 0..later { samples[earlier].lane < sample.lane }
  }
}

// With two lanes at one well, it's unclear which of them is the plant.
fn is_alone(sample: Sample, run: [Sample]) -> Bool {
  run.all(other => other.number != sample.number or other.lane == sample.lane)
}

pub fn are_partners(
  a: Sample,
  b: Sample,
  first: [Sample],
  again: [Sample],
  choice: read Choice?,
) -> Bool {
  choice?.source_of(b.number) == a.number and is_alone(a, first) and is_alone(b, again)
}

// `first` and `again` are the plants' lanes on each run.
pub fn join(first: [Sample], again: [Sample], choice: read Choice?) -> List<Samples> {
  proved require go_across(first, :first) and go_across(again, :rerun)

  claim every a in first { result.any(row => row[0] == a) }
  claim every b in again { result.any(row => row.has(b)) }
  claim every row in result {
    if row is [a, b] {
      first.has(a) and again.has(b) and are_partners(a, b, first, again, choice)
    } else {
      first.has(row[0]) or again.has(row[0])
    }
  }

  claim every a in first {
    every b in again {
      not are_partners(a, b, first, again, choice) or result.any(row => row == [a, b])
    }
  }

  claim are_in_order(result)
  claim has_no_lane_twice(result)

  joined = first.map(a => match again.first_where(b => are_partners(a, b, first, again, choice)) {
    some(b) => Samples([a, b])
    none => Samples([a])
  })

  strays = again.filter(b => not first.any(a => are_partners(a, b, first, again, choice)))
  joined + strays.map(b => Samples([b]))
}
