import ./analysis { Analysis }
import ./examples { ladder_at, lane_at, scoring_of, with_rerun }
import ./frame { well_middle }
import ./lane { Lane }

fn rows_of(first: [Lane], wells: [Int], again: [Lane]) -> List<Text> {
  Analysis.of(with_rerun(scoring_of(first), wells, again)).table.rows
    .map(row => "{row.name()} {row.label()}")
}

// Two lanes fit at one well, on each side of its middle.
fn at_well(number: Int, name: Str = "", shift: Int = 0) -> Lane {
  lane_at(well_middle(number) + shift, [], name: name)
}

test "lanes join by their wells, under the first lane's name, whatever they're called" {
  first = [at_well(3, name: "Ash"), at_well(9, name: "Birch"), at_well(19, name: "Cedar")]
  expect rows_of(first, [3, 19], [at_well(2, name: "Cedar"), at_well(3, name: "Birch")])
    == ["Ash 3+R2", "Birch 9", "Cedar 19+R3"]
}

test "a rerun lane has its own row, after the others, if its well has no plant or no first lane" {
  again = [at_well(1), at_well(2, name: "Ash"), at_well(3), at_well(4)]
  expect rows_of([at_well(1), ladder_at(well_middle(5)), at_well(19)], [3, 5], again)
    == ["Lane 1 1", "Lane 19 19", "Lane R1 R1", "Ash R2", "Lane R3 R3", "Lane R4 R4"]
}

test "two plant lanes at one well, on either run, keep its lanes from joining, but a ladder doesn't" {
  (one, two) =
    ([at_well(2, name: "a")], [at_well(2, name: "b", shift: -10), at_well(2, name: "c", shift: 10)])
  expect rows_of(two, [2], one) == ["b 2", "c 2", "a R2"]
  expect rows_of(one, [2], two) == ["a 2", "b R2", "c R2"]
  expect rows_of([two[0], ladder_at(well_middle(2) + 10)], [2], one) == ["b 2+R2"]
}

test "each band is sized by its own run's references, and both runs share the groups" {
  first = scoring_of([ladder_at(76), lane_at(132, [300, 400])])
  table =
    Analysis.of(with_rerun(first, [2], [ladder_at(76, lead: 40), lane_at(132, [342, 540])])).table
  expect table.rows[0].samples.map(sample => sample.bands.filter_map(band => band.reading.size()))
    == [[800, 400], [789, 200]]
  expect table.groups.list.map(group => group.size()) == [794, 400, 200]
  expect table.rows[0].calls == [:present, :missing(:conflict), :missing(:conflict)]
}

test "a mark beyond a shortened end of either run keeps a pair from being identical" {
  (is_on_rerun, is_shortened) = (each(false, true), each(false, true))
  var ladder = ladder_at(76)
  ladder.set_uncertain(5, is_shortened)
  (marked, plain) = ([ladder, lane_at(132, [300, 650])], [ladder_at(76), lane_at(132, [300])])
  (first, again) = if is_on_rerun { (plain, marked) } else { (marked, plain) }
  scoring = with_rerun(scoring_of(first + [lane_at(188, [300])]), [2], again)
  expect Analysis.of(scoring).pairs.map(pair => pair.verdict())
    == [if is_shortened { :match_with_gaps } else { :identical }]
}
