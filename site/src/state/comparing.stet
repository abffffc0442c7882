// Which two plants are shown side by side.
import ../rules/pairs { Pair }
import ./editor
import ./findings

// They're remembered by their lanes' middles, since adding a lane changes the rows' positions.
var chosen: (Int, Int)? = none

fn row_at(x: Int) -> Size? {
  lane = try editor.shown.scoring.lane_at(x)
  findings.table.find(:first, lane)
}

pub fn middle_of(row: Size) -> Int {
  editor.lanes[findings.table.rows[row].samples[0].lane].outline.middle()
}

// Until a pair is chosen, or if one of its lanes has gone, it's the likeliest duplicate.
pub live pair = if @chosen is some((a, b))
    and row_at(a) is some(first)
    and row_at(b) is some(second)
    and first != second {
  some(Pair.of(findings.table, first, second))
} else if findings.duplicates.first() is some(likeliest) {
  some(likeliest)
} else if findings.table.rows.size >= 2 {
  some(Pair.of(findings.table, 0, 1))
} else {
  none
}

// `first` and `second` are the positions of two rows.
pub fn choose(first: Size, second: Size) { @chosen = (middle_of(first), middle_of(second)) }

pub fn forget() { @chosen = none }
