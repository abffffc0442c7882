import ./analysis { Analysis }
import ./calibration { Calibration }
import ./examples { ladder_at, lane_at, scoring_of, table_of }
import ./lane { Lane }
import ./sample { samples_in }

fn symbols(table: Table) -> List<Text> {
  table.rows.map(row => row.calls.map(it => Text(it.symbol())).join(""))
}

test "each plant is present in the groups where it has a band, and absent from the rest" {
  table = table_of([lane_at(100, [300, 400]), lane_at(200, [302, 500])])
  expect table.groups.list.map(group => group.size()) == [794, 400, 200]
  expect symbols(table) == ["110", "101"]
}

test "an uncertain band is missing data, unless the group has a clear one too" {
  var doubtful = lane_at(200, [300, 400, 402, 500])
  doubtful.set_uncertain(0, true)
  doubtful.set_uncertain(1, true)
  expect symbols(table_of([lane_at(100, [300, 400]), doubtful])) == ["110", "?11"]
}

test "a failed lane is all missing, and its bands make no groups" {
  var failed = lane_at(200, [300, 500])
  failed.is_failed = true
  expect symbols(table_of([lane_at(100, [300, 400]), failed])) == ["11", "??"]
}

test "a lane with no marks, or only some beyond the range, is all missing" {
  table = table_of([lane_at(100, [300, 400]), lane_at(200, []), lane_at(300, [650])])
  expect symbols(table) == ["11", "??", "??"]
}

test "a band beyond the range has no size and no group" {
  table = table_of([lane_at(100, [99, 300, 601])])
  bands = table.rows[0].samples[0].bands
  expect bands.map(band => band.reading) == [:above(2000), :sized(800), :below(100)]
  expect bands.map(band => table.group_of(band)) == [none, 0, none]
}

test "a band just beyond the range isn't taken for an absence just inside it" {
  table = table_of([lane_at(100, [101, 300]), lane_at(200, [99, 300]), lane_at(300, [300])])
  expect symbols(table) == ["11", "?1", "01"]
}

test "like bands that fall in neighboring groups aren't taken for a difference" {
  // These are 800, 784 and 768 bp. The outer two are over 3% apart, and the middle is like both.
  table = table_of([lane_at(100, [300]), lane_at(200, [303]), lane_at(300, [306])])
  expect symbols(table) == ["10", "1?", "?1"]
}

test "with no reference, there are no groups" {
  table = Analysis.of(scoring_of([lane_at(100, [300])])).table
  expect symbols(table) == [""]
}

test "each lane is a plant of its own, even with another's name or a blank one" {
  table = table_of([
    lane_at(100, [300], name: "Ash"),
    lane_at(200, [400], name: " Ash "),
    lane_at(300, [300], name: "  "),
  ])

  expect table.rows.map(row => row.name()) == ["Ash", "Ash", "Lane 5"]
  expect symbols(table) == ["10", "01", "10"]
}

// A plant's lane, measured against a mass ladder whose rungs at these positions are doubted.
fn measured(run: Run, plant: Lane, doubted: [Size] = []) -> Sample {
  var ladder = ladder_at(20)
  for at in doubted { ladder.set_uncertain(at, true) }
  samples_in(run, [ladder, plant], Calibration.of([ladder, plant]))[0]
}

// What a lane has at 400 bp. All but the unscored one have a certain band at 800 bp too.
type Showing = band | nothing | doubt | failed | no_range | unscored

fn showing(run: Run, kind: Showing) -> Sample {
  var plant = lane_at(100, match kind {
    :nothing => [300]
    :unscored => []
    else => [300, 400]
  })

  if kind == :doubt { plant.set_uncertain(1, true) }
  plant.is_failed = kind == :failed
  measured(run, plant, doubted: if kind == :no_range { [0, 1, 2, 3, 4] } else { [] })
}

test "two lanes are read together, whichever run each is on, and ! is a conflict" {
  other = measured(:first, lane_at(200, [300, 400]))
  grid = Showing.all.map(
    first => Showing.all
      .map(again => {
        table = Table.of([[showing(:first, first), showing(:rerun, again)], [other]], 30)
        if table.rows[0].has_conflict() { "!" } else { Text(table.rows[0].calls[1].symbol()) }
      })
      .join("")
  )

  expect grid == ["1!1111", "!0?000", "1?????", "10????", "10????", "10????"]
}

test "a lane shows no absence from a group that reaches beyond its own run's range" {
  // The second lane's range ends at 400 bp, and the first group there is from 397 to 403.
  wide = measured(:first, lane_at(100, [200, 399, 401, 500]))
  short = measured(:rerun, lane_at(100, [300]), doubted: [4, 5])
  table = Table.of([[wide], [short]], 30)
  expect symbols(table) == ["1011", "01??"]
  expect table.rows[1].calls[2..].all(call => call == :missing(:out_of_range))
}

test "a mark beyond its run's range is near every group past that end, and no other" {
  other = measured(:first, lane_at(200, [110, 300, 400, 500, 590]))
  first = measured(:first, lane_at(100, [300]))
  (depth, expected) = each((150, "?1000"), (550, "01???"), (301, "01000"))
  again = measured(:rerun, lane_at(100, [300, depth]), doubted: [0, 4, 5])
  expect symbols(Table.of([[first, again], [other]], 30))[0] == expected
}
