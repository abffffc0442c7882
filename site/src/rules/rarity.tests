import ./analysis { Analysis }
import ./examples { lane_at, small_scoring, table_of }
import ./lane { Lane }

test "a share is a whole percent, with a half rounded up" {
  (having, plants, percent) = each((1, 8, 13), (3, 8, 38), (1, 3, 33), (2, 3, 67), (1, 1, 100))
  lanes = List.filled_by(plants, i => {
    lane_at(100 + 50 * i, if i < having { [300, 400] } else { [300] })
  })

  expect shares(table_of(lanes)) == [100, percent]
}

test "a share leaves out an uncertain band and a failed lane" {
  expect shares(Analysis.of(small_scoring()).table) == [100, 67, 25]
}

test "a group that's only uncertain is at 0%, or has no share if no plant has data for it" {
  var doubtful = lane_at(100, [300, 400])
  doubtful.set_uncertain(1, true)
  expect shares(table_of([doubtful, lane_at(200, [300])])) == [100, 0]
  expect shares(table_of([doubtful])) == [100, none]
  expect shares(table_of([])) == []
}

test "a band is unique to the one plant that has it, and the largest comes first" {
  table = table_of([lane_at(100, [200, 300, 500]), lane_at(200, [300]), lane_at(300, [300, 400])])
  expect unique_sizes(table) == [[1200, 200], [], [400]]
}

test "a plant that's alone has no unique band" {
  expect unique_sizes(table_of([lane_at(100, [300, 400])])) == [[]]
  expect unique_sizes(table_of([])) == []
}

test "a band isn't unique if it's uncertain, or while another plant has missing data for it" {
  var doubtful = lane_at(200, [300, 400, 600]), failed = lane_at(200, [300])
  doubtful.set_uncertain(1, true)
  doubtful.set_uncertain(2, true)
  failed.is_failed = true
  (other, sizes) =
    each<(Lane, List<BasePairs>)>((doubtful, [200]), (failed, []), (lane_at(200, []), []))
  table = table_of([lane_at(100, [300, 400, 500]), other, lane_at(300, [300])])
  expect unique_sizes(table) == [sizes, [], []]
}
