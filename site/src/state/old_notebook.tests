import ../rules/examples { change_lane, small_scoring }
import ./first_release { old_notebook, old_scoring, old_sheet }

type Place = Int where 0 <= it <= 2

table Junk  | text: Str {
  nothing   | ""
  quote     | `"`
  backslash | `\`
  closing   | "}]}"
  opening   | `[{"a":`
  digit     | "9"
}

test "whatever is cut from one gel's sheet or put in it, the others are read whole" (
  place: Place,
  start: u16,
  length: u8,
  junk: Junk,
) {
  var scoring = small_scoring()
  note = `{"id":{"number":2},"tolerance":30}}`
  change_lane(edit scoring, :first, 1, lane => lane.annotate(0, note))
  var sheets = [1, 2, 3].map(number => old_sheet(number, old_scoring(scoring, 30)))
  sound = copy sheets[place]
  from = Int(start) * 7 % sound.size
  sheets[place] = sound[..from] + junk.text + sound[min(from + length, sound.size)..]

  notebook = read(old_notebook(sheets)) else panic("there's always something to read")
  for number in [1, 2, 3] {
    found = notebook.sheets.first_where(sheet => sheet.id.number == number)
    expect if number == place + 1 {
      found is not none or notebook.may_lack_gels or notebook.sheets.size == 3
    } else {
      found?.scoring == scoring
    }
  }
}

test "a tolerance under 2.5% is raised to that, and all else is kept, even beside a damaged gel" {
  (saved, opened) = each((5, 25), (14, 25), (15, 25), (20, 25), (25, 25), (26, 26), (100, 100))
  sheet = old_sheet(1, old_scoring(small_scoring(), saved))
  other = old_sheet(2, each("\{}", "7", `{"lanes`))
  var expected = small_scoring()
  expected.tolerance = opened
  expect read(old_notebook([sheet, other]))?.sheets[0].scoring == expected
}
