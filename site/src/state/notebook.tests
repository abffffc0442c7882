// Saved work: reloads, old saves, damaged ones and full storage.
import test_tabs { BrowserTab, css, open_blank_tab, open_tab }
import ../driving { click_gel, lane_names, run_gel, select_lane }
import ../rules/examples { change_lane, lane_at, scoring_of, small_scoring }
import ./first_release { old_notebook, old_scoring, old_sheet, open_old }

with test_tabs

const overlapping =
  `{"lanes":[{"outline":{"left":50,"right":100}},{"outline":{"left":90,"right":140}}]}`

// A scoring of one lane, with two marks.
fn one_lane(name: Str) -> Text {
  old_scoring(scoring_of([lane_at(132, [300, 400], name: name)]), 30)
}

fn notices(tab: BrowserTab) -> List<Text> { tab.texts(css("main > .alert")) }

// The lanes' names and the number of marks on a gel, and whether it's said to be unreadable.
fn state_of(tab: BrowserTab, number: Int) -> (Text, Int, Bool) {
  run_gel(tab, number)
  has_notice = notices(tab).any(notice => notice.contains("couldn't be read"))
  (lane_names(tab).join(" "), tab.count(css(".mark")), has_notice)
}

test "work outlasts a reload, and Undo can't erase another tab's" {
  tab = open_tab("/")
  click_gel(tab, 76, 70)
  other = open_tab("/")
  click_gel(other, 132, 70)
  expect lane_names(tab) == ["Ladder", "WN122"] and tab.is_disabled("Undo")
  tab.reload()
  expect lane_names(tab) == ["Ladder", "WN122"]
}

test "saved lanes that overlap aren't loaded, and the page says so" {
  tab = open_blank_tab()
  lanes = `[{"outline":{"left":50,"right":100}},{"outline":{"left":90,"right":140}}]`
  sheet = `{"id":{"number":1,"quality":"typical"},"scoring":{"lanes":` + lanes + "}}"
  tab.store(:local, "gel-notebook", `{"sheets":[` + sheet + "]}")
  tab.visit("/")
  expect lane_names(tab) == [] and tab.has_text(css(".alert"), "couldn't be read")
}

test "saved marks that are out of order aren't loaded, since a ladder's would get the wrong sizes" {
  tab = open_blank_tab()
  lanes = `[{"outline":{"left":50,"right":100},"marks":[{"depth":300},{"depth":200}]}]`
  sheet = `{"id":{"number":1,"quality":"typical"},"scoring":{"lanes":` + lanes + "}}"
  tab.store(:local, "gel-notebook", `{"sheets":[` + sheet + "]}")
  tab.visit("/")
  expect lane_names(tab) == [] and tab.has_text(css(".alert"), "couldn't be read")
}

test "with one gel's scoring damaged, the others open and save, and it starts blank" {
  set_time_limit(120s)
  tab = open_old(old_notebook([
    old_sheet(1, one_lane("One")),
    old_sheet(2, overlapping),
    old_sheet(3, one_lane("Three")),
  ]))
  expect lane_names(tab) == ["One"] and notices(tab) == []
  click_gel(tab, 76, 70)
  tab.reload()
  expect [1, 3, 2].map(number => state_of(tab, number))
    == [("Ladder One", 2, false), ("Three", 2, false), ("", 0, true)]
  click_gel(tab, 76, 70)
  tab.reload()
  expect [2, 1, 3].map(number => state_of(tab, number))
    == [("Ladder", 0, false), ("Ladder One", 2, false), ("Three", 2, false)]
}

// A gel that's been started opens with the Bands tool.
fn outline_well(tab: BrowserTab, x: Int) {
  tab.click("Lanes")
  click_gel(tab, x, 70)
}

const names: List<Text> = ["First", "Second", "Third"]

fn three_gels() -> Text {
  old_notebook(List.filled_by(3, i => old_sheet(i + 1, one_lane(names[i]))))
}

type Format = current | first_release

// Opens the first of those three gels, with all of them saved in this format.
fn open_three_gels(format: Format) -> BrowserTab {
  if format == :first_release { return open_old(three_gels()) }
  tab = open_blank_tab()
  for i, name in names {
    saved = json.encode(scoring_of([lane_at(132, [300, 400], name: name)]))
    tab.store(:local, "gel-scoring/{i + 1}/typical", saved)
  }

  tab.visit("/")
  tab
}

// All that's stored which contains this text, by its key.
fn stored_with(tab: BrowserTab, part: Str) -> List<(Text, Text)> {
  tab.stored_keys(:local)
    .map(key => (key, tab.stored(:local, key) else ""))
    .filter(it => it.1.contains(part))
}

// Each replaces some text that follows a lane's name. The last three leave it no longer JSON.
table Damage   | sound: Str        | spoiled: Str {
  out_of_order | `"depth":300`     | `"depth":555`
  off_the_gel  | `"depth":400`     | `"depth":4000`
  wrong_type   | `"role":"plant"`  | `"role":7`
  lost_quote   | `"depth":300`     | `"depth:300`
  lost_end     | `"tolerance":30}` | `"toler `
  stray_braces | `"depth":300`     | `"depth":300}}]}`
}

fn spoil(text: Str, name: Str, damage: Damage) -> Text {
  (start, some(rest)) = text.cut_text(name) else panic("it has that lane")
  (between, some(end)) = rest.cut_text(damage.sound) else panic("it has that text")
  "{start}{name}{between}{damage.spoiled}{end}"
}

test "however a scoring is damaged, it's kept and reported, and no other gel is touched" {
  set_time_limit(120s)
  damage = Damage.all[each(0..6)]
  is_resaved = each(false, true)
  (damaged, edited, other) = [(2, 1, 3), (1, 3, 2), (3, 2, 1)][Int(damage) % 3]
  tab = open_old(three_gels())
  var name = names[damaged - 1]
  if is_resaved {
    run_gel(tab, damaged)
    select_lane(tab, 2)
    name = "Resaved"
    tab.type("Name", name)
  }

  [(key, text)] = stored_with(tab, name) else panic("it's stored once")
  tab.store(:local, key, spoil(text, name, damage))
  tab.reload()
  expect state_of(tab, damaged) == ("", 0, true)
  run_gel(tab, edited)
  outline_well(tab, 76)
  tab.reload()
  expect [edited, other, damaged].map(number => state_of(tab, number))
    == [("Ladder {names[edited - 1]}", 2, false), (names[other - 1], 2, false), ("", 0, true)]
  expect stored_with(tab, name).any(it => it.1.contains(damage.spoiled))
}

// A browser has no lock on its storage. So whatever one tab writes may replace what another wrote
// an instant before, and only a key that holds no other gel's work is safe to write.
test "two tabs that save different gels in the same instant lose neither" {
  set_time_limit(120s)
  (tab, other) = (open_three_gels(each(Format.current, Format.first_release)), open_tab("/"))
  run_gel(other, 2)
  before = stored_with(tab, "")
  outline_well(tab, 76)
  written = stored_with(tab, "").filter(it => not before.has(it))
  outline_well(other, 76)
  for (key, text) in written { tab.store(:local, key, text) }
  tab.reload()
  expect [1, 2, 3].map(number => state_of(tab, number).0)
    == ["Ladder First", "Ladder Second", "Third"]
}

test "each gel has a key of its own" (id: GelId) { expect id_in(key_for(id)) == id }

fn started_gels(tab: BrowserTab) -> List<Text> { tab.texts(css("dialog .row button")) }

test "a damaged gel counts as started, and one that's been cleared doesn't come back" {
  tab = open_old(spoil(three_gels(), "Second", :off_the_gel))
  select_lane(tab, 2)
  tab.click("Remove lane")
  run_gel(tab, 3)
  outline_well(tab, 76)
  run_gel(tab, 1)
  tab.reload()
  tab.click("Another gel")
  expect lane_names(tab) == [] and started_gels(tab) == ["Gel 3, typical", "Gel 2, typical"]
  expect tab.value(css("dialog [inputmode]")) == "4"
}

test "if damage hides whose a scoring is, the gels that have none say so" {
  tab = open_old(three_gels().replace(`"number":2`, each(`"number":0`, `"numb`)))
  expect [1, 3, 2].map(number => state_of(tab, number))
    == [("First", 2, false), ("Third", 2, false), ("", 0, true)]
}

test "the old notebook opens at the gel that was last open" {
  tab = open_old(three_gels().replace(`"last_opened":{"number":1`, `"last_opened":{"number":3`))
  expect lane_names(tab) == ["Third"]
}

test "scoring goes on when the browser's storage is full" {
  tab = open_tab("/")
  tab.set_storage_full(true)
  click_gel(tab, 76, 70)
  click_gel(tab, 132, 70)
  expect lane_names(tab) == ["Ladder", "WN122"] and tab.has_text(css(".alert"), "isn't being saved")
}

test "changes that storage refused are saved once it has room, unless another tab has saved since" {
  set_time_limit(120s)
  (tab, other) = (open_three_gels(each(Format.current, Format.first_release)), open_tab("/"))
  tab.set_storage_full(true)
  for number in [1, 2] {
    run_gel(tab, number)
    outline_well(tab, 76)
  }

  tab.set_storage_full(false)
  outline_well(other, 188)
  expect notices(tab).size == 1
  run_gel(tab, 3)
  expect notices(tab) == []
  tab.reload()
  expect [1, 2].map(number => state_of(tab, number).0) == ["First WN125", "Ladder Second"]
}

test "a damaged gel says so even while storage is full" {
  tab = open_old(spoil(three_gels(), "Second", :off_the_gel))
  tab.set_storage_full(true)
  outline_well(tab, 76)
  expect state_of(tab, 2) == ("", 0, true) and notices(tab).size == 2
}

test "an old save is read whole, and its first change reaches another tab and can be undone" {
  set_time_limit(120s)
  tab = open_old(old_notebook([old_sheet(1, old_scoring(small_scoring(), 30))]))
  other = open_tab("/")
  select_lane(other, 2)
  tab.click("Cedar")
  tab.click("This lane failed")
  var changed = small_scoring()
  change_lane(edit changed, :first, 3, cedar => cedar.is_failed = true)
  expect tab.stored(:local, "gel-scoring/1/typical") == json.encode(changed)
  expect other.count(css(".lane.failed")) == 2 and other.count(css(".lane.selected")) == 0
  tab.click("Undo")
  expect tab.stored(:local, "gel-scoring/1/typical") == json.encode(small_scoring())
}
