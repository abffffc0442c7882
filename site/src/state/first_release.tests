// Saves as the first release wrote them, with every gel in one text. These are only for the tests
// of old saves.
import json
import test_tabs { BrowserTab, open_blank_tab }
import ../rules/scoring { Scoring }

// A typical gel's part of the notebook, as the first release wrote it. `scoring` is JSON.
pub fn old_sheet(number: Int, scoring: Str) -> Text {
  `{"id":{"number":` + "{number}" + `,"quality":"typical"},"scoring":` + scoring + "}"
}

// These lanes as the first release wrote them, which allowed a tolerance from 5.
pub fn old_scoring(scoring: Scoring, tolerance: Int) -> Text {
  json.fill(`{"lanes": ?, "tolerance": ?}`, scoring.lanes, tolerance)
}

pub fn old_notebook(sheets: [Text]) -> Text {
  `{"last_opened":{"number":1,"quality":"typical"},"sheets":[` + sheets.join(",") + "]}"
}

pub fn open_old(notebook: Str) -> BrowserTab {
  tab = open_blank_tab()
  tab.store(:local, "gel-notebook", notebook)
  tab.visit("/")
  tab
}
