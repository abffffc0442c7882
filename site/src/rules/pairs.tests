import ./analysis { Analysis }
import ./examples { lane_at, scoring_of, table_of }
import ./lane { Lane }

fn listed(plants: [Lane]) -> List<(Int, Int, Verdict)> {
  indistinguishable(table_of(plants))
    .map(pair => (Int(pair.first), Int(pair.second), pair.verdict()))
}

test "one clear difference tells two plants apart" {
  plants = [lane_at(100, [300, 400]), lane_at(200, [300]), lane_at(300, [301, 399])]
  expect listed(plants) == [(0, 2, :identical)]
}

test "an uncertain band can't tell plants apart, and the best evidence comes first" {
  var doubtful = lane_at(100, [200, 300, 400])
  doubtful.set_uncertain(2, true)
  plants = [
    doubtful,
    lane_at(200, [200, 300]),
    lane_at(300, [200, 300]),
    lane_at(400, [200, 300, 400]),
  ]
  expect listed(plants) == [
    (1, 2, :identical),
    (0, 1, :match_with_gaps),
    (0, 2, :match_with_gaps),
    (0, 3, :match_with_gaps),
  ]
}

test "a failed lane can't be told from any plant, which is no evidence of a duplicate" {
  var failed = lane_at(300, [500])
  failed.is_failed = true
  plants = [lane_at(100, [300]), lane_at(200, [400]), failed]
  expect listed(plants) == [(0, 2, :too_little_data), (1, 2, :too_little_data)]
}

test "a match needs data for half of the groups" {
  half = Pair {
    first: 0,
    second: 1,
    agreements: [:both_present, :both_absent, :unknown, :unknown],
    has_cut_off_mark: false,
  }

  expect half.verdict() == :match_with_gaps
  expect Pair { ..half, agreements: half.agreements + [:unknown] }.verdict() == :too_little_data
}

type Crowded = Int where 290 <= it <= 330

test "doubting a band or failing a lane never takes a pair off the list" (
  depths: [List<Crowded>; 3],
  is_failed: Bool,
) {
  var plants = List.filled_by(3, i => lane_at(100 + 50 * i, depths[i].map(it => Int(it))))
  before = listed(plants)
  if is_failed { plants[0].is_failed = true }
  if not plants[0].marks.is_empty() { plants[0].set_uncertain(0, true) }
  after = listed(plants)
  for (first, second, _) in before {
    if first == 0 { expect after.any(it => it.0 == first and it.1 == second) }
  }
}

test "of two matches with gaps, the one with more data comes first" {
  var vaguer = lane_at(100, [200, 300, 400, 500]), clearer = lane_at(200, [200, 300, 400, 500])
  for at in [2, 3] { vaguer.set_uncertain(at, true) }
  clearer.set_uncertain(3, true)
  expect listed([vaguer, clearer, lane_at(300, [200, 300, 400, 500])])
    == [(1, 2, :match_with_gaps), (0, 1, :match_with_gaps), (0, 2, :match_with_gaps)]
}

test "doubting a size that another ladder lacks shortens nothing" {
  var marker = lane_at(500, [100, 150, 250, 310, 370, 440, 540], role: :reference(:pcr_marker))
  hundreds = lane_at(900, List.filled_by(11, i => 150 + 40 * i), role: :reference(:hundreds))
  plants = [lane_at(100, [90, 300, 700]), lane_at(200, [300])]

  // The two ladders share the sizes from 1500 to 300 bp, which are the marker's second and sixth.
  doubted = each(0, 1, 5, 6)
  marker.set_uncertain(doubted, true)
  pair = Analysis.of(scoring_of(plants + [marker, hundreds])).pairs[0]
  expect pair.verdict() == if doubted is 0 | 6 { :identical } else { :match_with_gaps }
}
