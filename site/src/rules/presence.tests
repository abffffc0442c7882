import ./examples { lane_at, table_of }
import ./sample { samples_in }

fn symbols(table: Table) -> List<Text> {
  table.rows.map(row => row.calls.map(it => Text(it.symbol())).join(""))
}

test "each plant is present in the groups where it has a band, and absent from the rest" {
  table = table_of([lane_at(100, [300, 400]), lane_at(200, [302, 500])])
  expect table.groups.list.map(group => group.size()) == [794, 400, 200]
  expect symbols(table) == ["110", "101"]
}

test "an uncertain band is missing data, unless the group has a clear one too" {
  var doubtful = lane_at(200, [300, 400, 402, 500])
  doubtful.set_uncertain(0, true)
  doubtful.set_uncertain(1, true)
  expect symbols(table_of([lane_at(100, [300, 400]), doubtful])) == ["110", "?11"]
}

test "a failed lane is all missing, and its bands make no groups" {
  var failed = lane_at(200, [300, 500])
  failed.is_failed = true
  expect symbols(table_of([lane_at(100, [300, 400]), failed])) == ["11", "??"]
}

test "a lane with no marks, or only some beyond the range, is all missing" {
  table = table_of([lane_at(100, [300, 400]), lane_at(200, []), lane_at(300, [650])])
  expect symbols(table) == ["11", "??", "??"]
}

test "a band beyond the range has no size and no group" {
  table = table_of([lane_at(100, [99, 300, 601])])
  bands = table.rows[0].sample.bands
  expect bands.map(band => band.reading) == [:above(2000), :sized(800), :below(100)]
  expect bands.map(band => table.group_of(band)) == [none, 0, none]
}

test "a band just beyond the range isn't taken for an absence just inside it" {
  table = table_of([lane_at(100, [101, 300]), lane_at(200, [99, 300]), lane_at(300, [300])])
  expect symbols(table) == ["11", "?1", "01"]
}

test "like bands that fall in neighboring groups aren't taken for a difference" {
  // These are 800, 784 and 768 bp. The outer two are over 3% apart, and the middle is like both.
  table = table_of([lane_at(100, [300]), lane_at(200, [303]), lane_at(300, [306])])
  expect symbols(table) == ["10", "1?", "?1"]
}

test "with no reference, there are no groups" {
  table = Table.of(samples_in([lane_at(100, [300])], none), 30)
  expect symbols(table) == [""]
}

test "each lane is a plant of its own, even with another's name or a blank one" {
  table = table_of([
    lane_at(100, [300], name: "Ash"),
    lane_at(200, [400], name: " Ash "),
    lane_at(300, [300], name: "  "),
  ])

  expect table.rows.map(row => row.sample.name) == ["Ash", "Ash", "Lane 5"]
  expect symbols(table) == ["10", "01", "10"]
}
