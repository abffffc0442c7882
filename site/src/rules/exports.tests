// The files are what she keeps, and no claim reaches them. So these tests work each one out from
// the scoring or from another file, by the rules in README.md, and use none of the rules' code.
import ./examples { ladder_at, lane_at, scoring_of, with_rerun }
import ./lane { Lane, Mark }
import ./scoring { Scoring, Tolerance }

// The marks crowd round both ends of the range and one place inside it, so that groups touch.
table Place | depth: Int {
  top       | 100
  middle    | 300
  bottom    | 600
}

type Offset = Int where -4 <= it <= 4
data Spot { place: Place, offset: Offset, is_uncertain: Bool }
data Plant { spots: List<Spot>, is_failed: Bool }
type Plants = List<Plant> where it.size <= 6

// It would shift the cells after it, if it weren't quoted.
const awkward_text = "a, \"b\"\nc"

// The plants are in every other well, from the third.
fn scoring_with(plants: [Plant], tolerance: Tolerance) -> Scoring {
  var lanes: List<Lane> = [ladder_at(20)]
  for i, plant in plants {
    var lane = lane_at(188 + 112 * i, [], name: "{awkward_text}{i}")
    lane.is_failed = plant.is_failed
    for spot in plant.spots {
      depth = spot.place.depth + spot.offset
      lane.add_mark(Mark { depth, is_uncertain: spot.is_uncertain, note: "{awkward_text}{depth}" })
    }

    lanes.push(lane)
  }

  var scoring = scoring_of(lanes)
  scoring.tolerance = tolerance
  scoring
}

// Each row has its own.
const warnings = List.filled_by(7, at => "{awkward_text}!{at}")

fn cells(file: Str) -> List<List<Text>> { csv.rows(file, ',') }

// The size at a depth, by the ladder that `ladder_at` makes.
fn model_size(depth: Int) -> Int? {
  if depth < 100 or depth > 600 { return none }
  sizes = [2000.0, 1200.0, 800.0, 400.0, 200.0, 100.0]
  upper = min(depth / 100 - 1, 4)
  share = F64(depth - 100 * (upper + 1)) / 100.0
  ((1.0 - share) * sizes[upper].ln() + share * sizes[upper + 1].ln()).exp().round().to_int()
}

// `low` and `high` are the smallest and largest sizes in the group.
fn model_call(marks: [Mark], low: Int, high: Int, tolerance: Int) -> Text {
  certain = marks.filter(mark => not mark.is_uncertain).filter_map(mark => model_size(mark.depth))
  if certain.any(size => low <= size <= high) { return "1" }
  if certain.is_empty() { return "?" }
  for mark in marks {
    size = model_size(mark.depth) else if mark.depth < 100 { 2000 } else { 100 }
    for member in low..=high {
      if (size - member).abs() * 1000 <= min(size, member) * tolerance { return "?" }
    }
  }

  "0"
}

test "the bands' file has each mark as she made it, with a size and a group just if it's in range" (
  plants: Plants,
  tolerance: Tolerance,
) {
  scoring = scoring_with(plants, tolerance)
  var rows = cells(bands(Analysis.of(scoring).table, warnings))[1..].list()
  for at, lane in scoring.lanes {
    if at == 0 { continue }
    for mark in lane.marks {
      row = rows.remove(0)
      size = if lane.is_failed { none } else { model_size(mark.depth) }
      expect row[..4] == [lane.name, "{2 * at + 1}", "{mark.depth}", size.map(it => "{it}") else ""]
      expect row[4].is_empty() == (size is none) and row[6..] == [mark.note, warnings[at - 1]]
      certainty = if mark.is_uncertain { "uncertain" } else { "certain" }
      reach = if size is none { "; beyond the references" } else { "" }
      expect row[5] == if lane.is_failed { "failed lane" } else { "{certainty}{reach}" }
    }
  }

  expect rows.is_empty()
}

test "the table's file follows from the marks, and from the groups in the bands' file" (
  plants: Plants,
  tolerance: Tolerance,
) {
  scoring = scoring_with(plants, tolerance)
  table = Analysis.of(scoring).table
  var members = Map<Int, List<Int>>()
  for row in cells(bands(table, warnings))[1..] {
    if row[3].to_int() is some(size) and row[4].to_int() is some(group) {
      members.get_or_insert(group, []).push(size)
    }
  }

  names = members.keys().sorted().reversed()
  var expected = [["plant", "lane"] + names.map(name => "{name} bp") + ["warning"]].list()
  for at, lane in scoring.lanes {
    if at == 0 { continue }
    calls = names.map(name => {
      sizes = members.get(name)?.sorted() else panic("it's one of the keys")
      if lane.is_failed {
        "?"
      } else {
        model_call(lane.marks, sizes[0], sizes[sizes.size - 1], tolerance)
      }
    })

    expected.push([lane.name, "{2 * at + 1}"] + calls + [warnings[at - 1]])
  }

  expect cells(presence(table, warnings)) == expected
}

test "the pairs' file follows from the table's file" (plants: Plants, tolerance: Tolerance) {
  analysis = Analysis.of(scoring_with(plants, tolerance))
  rows = cells(presence(analysis.table, warnings))[1..].list()
  var expected = List<List<Text>>()
  for i, a in rows {
    for b in rows[i + 1..] {
      both = List.filled_by(a.size - 3, column => a[column + 2] + b[column + 2])
      if both.has("10") or both.has("01") { continue }
      (shared, missing) = (both.count(it => it == "11"), both.count(it => it.has('?')))
      evidence = if shared == 0 or missing > both.size - missing {
        "Too little data"
      } else if missing > 0 {
        "Match with gaps"
      } else {
        "Identical"
      }

      expected.push([
        a[0],
        a[1],
        b[0],
        b[1],
        evidence,
        "{shared}",
        "{both.size - missing}",
        "{missing}",
        a[a.size - 1],
        b[b.size - 1],
      ])
    }
  }

  expect cells(pairs(analysis, warnings))[1..].sorted() == expected.sorted()
}

// The two plants share a band at 800 bp, and the second's other marks are all beyond the range.
test "a pair that agrees throughout has gaps just if a mark is beyond a doubted end" (
  doubts: [[Bool; 4]; 2],
  spots: List<(Bool, Bool)>,
  is_first: Bool,
) {
  var ladders = [ladder_at(20), ladder_at(600)]
  for at, doubted in doubts {
    for i, rung in [0, 1, 4, 5] { ladders[at].set_uncertain(rung, doubted[i]) }
  }

  var marked = lane_at(if is_first { 100 } else { 300 }, [300])
  for (is_above, is_uncertain) in spots {
    marked.add_mark(Mark { depth: if is_above { 50 } else { 650 }, is_uncertain })
  }

  has_gaps = spots.any(spot => doubts.any(doubted => doubted[if spot.0 { 0 } else { 3 }]))
  scoring = scoring_of([ladders[0], ladders[1], marked, lane_at(200, [300])])
  expect cells(pairs(Analysis.of(scoring), warnings))[1][4..8]
    == [if has_gaps { "Match with gaps" } else { "Identical" }, "1", "1", "0"]
}

// The marks crowd round each place where a run's range can end, and one inside it.
data Marking { spots: List<(u8, Offset, Bool)>, is_failed: Bool }

// `top` and `bottom` are the depths of the outermost rungs that are certain.
table Reach | top: Int | bottom: Int {
  whole     | 100      | 600
  no_top    | 200      | 600
  no_bottom | 100      | 500
  no_ends   | 200      | 500
  no_range  | 300      | 300
}

fn run_of(markings: [Marking], reach: Reach) -> List<Lane> {
  var ladder = ladder_at(76)
  for at in 0..6 {
    ladder.set_uncertain(at, not reach.top <= 100 * (at + 1) <= reach.bottom)
  }

  var lanes: List<Lane> = [ladder]
  for i, marking in markings {
    var lane = lane_at(132 + 56 * i, [])
    lane.is_failed = marking.is_failed
    for (place, offset, is_uncertain) in marking.spots {
      lane.add_mark(Mark { depth: [100, 200, 300, 500, 600][place % 5] + offset, is_uncertain })
    }

    lanes.push(lane)
  }

  lanes
}

data Shown { presence: Bool = false, absence: Bool = false, mark_near: Bool = false }

fn model_lane(lane: Lane, reach: Reach, low: Int, high: Int, tolerance: Int) -> Shown {
  if lane.is_failed or reach == :no_range { return Shown {} }
  (some(largest), some(smallest)) =
    (model_size(reach.top), model_size(reach.bottom)) else panic("they're rungs")
  var shown = Shown {}, is_scored = false
  for mark in lane.marks {
    depth = mark.depth.clamp(reach.top, reach.bottom)
    size = model_size(depth) else panic("it's in the range")
    if depth == mark.depth and not mark.is_uncertain {
      is_scored = true
      if low <= size <= high { shown.presence = true }
    }

    for member in low..=high {
      if (size - member).abs() * 1000 <= min(size, member) * tolerance
          or (mark.depth < reach.top and member > largest)
          or (mark.depth > reach.bottom and member < smallest) {
        shown.mark_near = true
      }
    }
  }

  shown.absence = is_scored and not shown.mark_near and smallest <= low and high <= largest
  shown
}

fn model_plant(a: Shown, b: Shown) -> Text {
  if (a.presence and not b.absence) or (b.presence and not a.absence) { return "1" }
  if (a.absence and not b.mark_near) or (b.absence and not a.mark_near) { return "0" }
  "?"
}

test "with a rerun, the table's file follows from both lanes' marks and each run's range" (
  first: [Marking; 3],
  again: [Marking; 2],
  reaches: [Reach; 2],
  tolerance: Tolerance,
) {
  (ones, twos) = (run_of(first, reaches[0]), run_of(again, reaches[1]))
  var scoring = with_rerun(scoring_of(ones), [2, 4], twos)
  scoring.tolerance = tolerance
  table = Analysis.of(scoring).table
  var members = Map<Int, List<Int>>()
  for row in cells(bands(table, warnings))[1..] {
    if row[3].to_int() is some(size) and row[4].to_int() is some(group) {
      members.get_or_insert(group, []).push(size)
    }
  }

  rows = cells(presence(table, warnings))[1..].list()
  expect rows.map(row => row[1]) == ["2+R2", "3", "4+R3"]
  for i, row in rows {
    expect row[2..row.size - 1] == members.keys().sorted().reversed().map(name => {
      sizes = members.get(name)?.sorted() else panic("it's one of the keys")
      (low, high) = (sizes[0], sizes[sizes.size - 1])
      second = if i == 1 {
        Shown {}
      } else {
        model_lane(twos[1 + i / 2], reaches[1], low, high, tolerance)
      }

      model_plant(model_lane(ones[1 + i], reaches[0], low, high, tolerance), second)
    })
  }
}
