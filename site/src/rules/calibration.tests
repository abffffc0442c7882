import ./examples { ladder_at, lane_at }
import ./reference

fn calibrated(lanes: [Lane]) -> Calibration {
  Calibration.of(lanes) else panic("there's a usable reference")
}

fn top_depth(calibration: Calibration, x: Int) -> Int { calibration.scale_at(x).top().depth }

test "between two references, a tilt is followed in a straight line" {
  calibration = calibrated([ladder_at(100), ladder_at(500, lead: 40)])
  expect [100, 200, 300, 500].map(x => top_depth(calibration, x)) == [100, 110, 120, 140]
  expect calibration.scale_at(200).size_at(410) == 400
}

test "through three references, a smile is followed in a curve" {
  calibration = calibrated([ladder_at(100), ladder_at(500, lead: 40), ladder_at(900)])

  // The parabola is 140 - 40 * ((x - 500) / 400)^2.
  expect [300, 500, 700, 800].map(x => top_depth(calibration, x)) == [130, 140, 130, 118]
}

test "through four references, each stretch is bent by its own neighbors" {
  calibration = calibrated([
    ladder_at(100),
    ladder_at(400, lead: 48),
    ladder_at(700, lead: 64),
    ladder_at(1000),
  ])

  // Halfway along the three stretches, straight lines would give 124, 156 and 132. The parabola
  // through the first three references adds 4 to that, and the one through the last three adds 10.
  for (x, lead) in [(250, 28), (550, 63), (850, 42)] {
    expect calibration.scale_at(x).rungs.map(rung => rung.depth - lead)
      == [100, 200, 300, 400, 500, 600]
  }
}

test "where the curves would cross or leave the gel, straight lines are used" {
  // Halfway along, the parabolas would put the second rung above the first, or the last off the
  // gel.
  steep = lane_at(120, [100, 190, 300, 400, 500, 600], role: :reference(:mass))
  calibration = calibrated([ladder_at(100), each(steep, ladder_at(120, lead: 40)), ladder_at(1120)])
  (near, far) = (calibration.scale_at(120).rungs, calibration.scale_at(1120).rungs)
  for i, rung in calibration.scale_at(620).rungs {
    expect 2 * rung.depth == near[i].depth + far[i].depth
  }
}

test "outside the references, the nearest one is used as it is" {
  calibration = calibrated([ladder_at(100), ladder_at(500, lead: 40)])
  expect top_depth(calibration, 20) == 100 and top_depth(calibration, 900) == 140
  expect [99, 100, 500, 501].map(x => calibration.surrounds(x)) == [false, true, true, false]
}

test "a reference that failed, or that has a mark too many or too few, is left out" {
  var failed = ladder_at(200), short = ladder_at(300), long = ladder_at(400)
  failed.is_failed = true
  short.remove_mark(0)
  long.add_mark(lane.Mark { depth: 50 })
  expect reference.standing(short) == :miscounted(5, 6)
  expect Calibration.of([failed, short, long]) is none
  expect calibrated([ladder_at(100), failed, short, long]).reference_count() == 1
}

test "an uncertain end rung is dropped from every reference, and the others keep their sizes" {
  var doubtful = ladder_at(500)
  doubtful.set_uncertain(0, true)
  calibration = calibrated([ladder_at(100), doubtful])
  expect calibration.sizes == [1200, 800, 400, 200, 100]
  expect calibration.range() == Range { smallest: 100, largest: 1200 }
  expect calibration.scale_at(100).size_at(150) is none
  expect calibration.scale_at(500).size_at(300) == 800
}

test "different ladders are used for the sizes that they share" {
  marker = lane_at(500, [100, 150, 250, 310, 370, 440, 540], role: :reference(:pcr_marker))
  hundreds = lane_at(900, List.filled_by(11, i => 150 + 40 * i), role: :reference(:hundreds))
  expect calibrated([marker, hundreds]).sizes == [1500, 1000, 500, 300]
  expect Calibration.of([ladder_at(100), marker]) is none
}

type Gap = Int where 1 <= it <= 120

test "however wild the references, every lane has a scale, and theirs are their own" (
  ladders: [[Gap; 7]; 5],
  x: Across,
) {
  var lanes = List<Lane>(), middle = 0
  for gaps in ladders {
    middle += 20 + gaps[6]
    depths = List.filled_by(6, i => gaps[..=i].sum(gap => Int(gap)))
    lanes.push(lane_at(middle, depths, role: :reference(:mass)))
  }

  calibration = calibrated(lanes)
  expect calibration.scale_at(x).rungs.size == 6
  for one in lanes {
    own = calibration.scale_at(one.outline.middle())
    expect own.rungs.map(rung => rung.depth) == one.marks.map(mark => mark.depth)
  }
}

type EvenGap = Int where 80 <= it <= 110

data Marked { gaps: [EvenGap; 6], doubts: [Bool; 6] }

fn Marked.depth(self, rung: Int) -> Int { @gaps[..=rung].sum(gap => Int(gap)) }

// The depth that a rung should have in one reference, by the rule in README.md, if it's in use.
fn model_depth(own: Marked, all: [Marked], rung: Int) -> F64? {
  firm = [0, 1, 2, 3, 4, 5].filter(i => all.all(it => not it.doubts[i]))
  (above, below) = (try firm.last_where(i => i <= rung), try firm.first_where(i => i >= rung))
  if firm.size < 2 or all.all(it => it.doubts[rung]) { return none }
  if not own.doubts[rung] { return F64(own.depth(rung)) }
  fractions = all
    .filter(it => not it.doubts[rung])
    .map(it => F64(it.depth(rung) - it.depth(above)) / F64(it.depth(below) - it.depth(above)))
  mean = fractions.sum(it => it) / F64(fractions.size)
  F64(own.depth(above)) + mean * F64(own.depth(below) - own.depth(above))
}

test "whichever marks are doubted, each size in the range is at its mark or placed from the others" (
  drawn: [Marked; 3],
  keeps_ends: Bool,
) {
  var ladders = copy drawn, lanes = List<Lane>()
  for edit marked in ladders {
    if keeps_ends {
      for end in [0, 5] { marked.doubts[end] = false }
    }

    depths = List.filled_by(6, rung => marked.depth(rung))
    var made = lane_at(100 + 300 * lanes.size, depths, role: :reference(:mass))
    for rung, is_uncertain in marked.doubts { made.set_uncertain(rung, is_uncertain) }
    lanes.push(made)
  }

  for at, marked in ladders {
    rungs = Calibration.of(lanes)?.scale_at(lanes[at].outline.middle()).rungs else []
    for rung, size in [2000, 1200, 800, 400, 200, 100] {
      found = rungs.first_where(it => it.size == size)
      match model_depth(marked, ladders, rung) {
        some(depth) => expect found is some(it) and (F64(it.depth) - depth).abs() < 0.5001
        none => expect found is none
      }
    }
  }
}

fn doubting(rung: Int, middle: Int, depths: [Int]) -> Lane {
  var made = lane_at(middle, depths, role: :reference(:mass))
  made.set_uncertain(rung, true)
  made
}

// The others have 800 bp at a half and at three tenths of the way from 1200 to 400.
test "an uncertain size is placed at the others' average fraction, wherever its mark is" {
  low = lane_at(500, [100, 200, 260, 400, 500, 600], role: :reference(:mass))
  doubtful = doubting(2, 900, [100, 220, each(221, 300, 469), 470, 500, 600])
  expect calibrated([ladder_at(100), low, doubtful]).scale_at(900).rungs.map(rung => rung.depth)
    == [100, 220, 320, 470, 500, 600]
}

test "a size is left out if its place would be level with another, or past it" {
  squeezed = doubting(2, 500, [100, 200, 201, 202, 500, 600])
  near = lane_at(100, [100, 200, 220, 400, 500, 600], role: :reference(:mass))
  expect calibrated([near, squeezed]).sizes == [2000, 1200, 400, 200, 100]

  // One has 400 bp a third of the way from 1200 to 200, and the other has 800 at two thirds.
  crossed = [
    doubting(2, 100, [100, 200, 250, 300, 500, 600]),
    doubting(3, 500, [100, 200, 400, 450, 500, 600]),
  ]
  expect calibrated(crossed).sizes == [2000, 1200, 200, 100]
}
