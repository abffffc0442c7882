import ./analysis { Analysis }
import ./examples { lane_at, small_scoring, table_of }

test "a share is a whole percent, with a half rounded up" {
  (having, plants, percent) = each((1, 8, 13), (3, 8, 38), (1, 3, 33), (2, 3, 67), (1, 1, 100))
  lanes = List.filled_by(plants, i => {
    lane_at(100 + 50 * i, if i < having { [300, 400] } else { [300] })
  })

  expect shares(table_of(lanes)) == [100, percent]
}

test "a share leaves out an uncertain band and a failed lane" {
  expect shares(Analysis.of(small_scoring()).table) == [100, 67, 25]
}

test "a group that's only uncertain is at 0%, or has no share if no plant has data for it" {
  var doubtful = lane_at(100, [300, 400])
  doubtful.set_uncertain(1, true)
  expect shares(table_of([doubtful, lane_at(200, [300])])) == [100, 0]
  expect shares(table_of([doubtful])) == [100, none]
  expect shares(table_of([])) == []
}
