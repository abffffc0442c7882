// Which two plants are shown side by side.
import ../rules/pairs { Pair }
import ../rules/rerun { Run }
import ../rules/sample { Sample }
import ./editor
import ./findings

// A row is remembered by the middle of its first lane, since adding a lane changes the positions.
data Place { run: Run, x: Int }

var chosen: (Place, Place)? = none

fn row_at(place: Place) -> Size? {
  findings.table.find(place.run, try editor.whole.lane_at(place.run, place.x))
}

pub fn middle_of(sample: Sample) -> Int {
  editor.whole.lanes_of(sample.run)[sample.lane].outline.middle()
}

fn place_of(row: Size) -> Place {
  sample = findings.table.rows[row].samples[0]
  Place { run: sample.run, x: middle_of(sample) }
}

// Until a pair is chosen, or if one of its lanes has gone, it's the likeliest duplicate.
pub live pair = if @chosen is some((a, b))
    and row_at(a) is some(first)
    and row_at(b) is some(second)
    and first != second {
  some(Pair.of(findings.table, first, second))
} else if findings.duplicates.first() is some(likeliest) {
  some(likeliest)
} else if findings.table.rows.size >= 2 {
  some(Pair.of(findings.table, 0, 1))
} else {
  none
}

// `first` and `second` are the positions of two rows.
pub fn choose(first: Size, second: Size) { @chosen = (place_of(first), place_of(second)) }

pub fn forget() { @chosen = none }
