// The first release saved every gel in one text. This reads it a gel at a time, so that one that's
// damaged doesn't hide the rest.
import json { Json, RawJson }
import ../gel/gel { GelId }
import ../rules/scoring { Scoring }

// `scoring` is none if it couldn't be read.
pub data Sheet { id: GelId, scoring: Scoring? }

pub data OldNotebook {
  last_opened: GelId = GelId { number: 1, quality: :typical },
  sheets: List<Sheet> = [],
  // Whether there's damage that may have hidden whose a scoring is.
  may_lack_gels: Bool = false,
}

pub OldNotebook is Json { is_saved = true }

data Cover is Json { last_opened: GelId }
data Contents is Json { sheets: List<RawJson> = [] }
data RawSheet is Json { id: GelId, scoring: RawJson? }

pub fn read(text: Str) -> OldNotebook? {
  json.try_decode<OldNotebook>(text) else read_damaged(text)
}

fn read_damaged(text: Str) -> OldNotebook {
  contents = json.try_decode<Contents>(text) else return OldNotebook {
    sheets: text.split_text(`"id":`).filter_map(salvage),
    may_lack_gels: true,
  }

  sheets = contents.sheets.filter_map(read_sheet)
  var notebook = OldNotebook { sheets, may_lack_gels: sheets.size < contents.sheets.size }
  if json.try_decode<Cover>(text) is some(cover) { notebook.last_opened = cover.last_opened }
  notebook
}

fn read_sheet(raw: RawJson) -> Sheet? {
  sheet = try json.try_decode<RawSheet>(raw.text())
  Sheet { id: sheet.id, scoring: json.try_decode<Scoring>(sheet.scoring?.text() else "") }
}

// A text that's no longer JSON is cut at the names that begin and end each sheet, "id" and
// "tolerance". A note can't be taken for one of those, since its quotes are escaped.
fn salvage(piece: Str) -> Sheet? {
  (id, some(rest)) = piece.cut('}') else return none
  sheet = try json.try_decode<RawSheet>(`{"id":` + id + "}}")
  Sheet { id: sheet.id, scoring: salvage_scoring(rest) }
}

fn salvage_scoring(piece: Str) -> Scoring? {
  (_, some(scoring)) = piece.cut_text(`"scoring":`) else return none
  (lanes, some(end)) = scoring.cut_text(`"tolerance":`) else return none
  (tolerance, some(_)) = end.cut('}') else return none
  json.try_decode<Scoring>(lanes + `"tolerance":` + tolerance + "}")
}
