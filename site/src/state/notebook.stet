// The scoring of each gel, which is saved in the browser.
import json { Json }
import storage
import ../gel/gel { Gel, GelId, Number, next_unused }
import ../gel/photo { Photo }
import ../rules/scoring { Scoring }
import ./editor

data Sheet { id: GelId, scoring: Scoring }

data Notebook {
  last_opened: GelId = GelId { number: 1, quality: :typical },
  sheets: List<Sheet> = [],
}

Notebook is Json

live store =
  storage.slot("gel-notebook", Notebook {}, shows_notice: false, on.outside_change: catch_up())

// Each tab keeps to its own gel.
var open_id = @store.value.last_opened

pub live gel = Gel(@open_id)
pub live photo = Photo.of(@gel)

pub live scoring =
  @store.value.sheets.first_where(sheet => sheet.id == @open_id)?.scoring else Scoring()

// The scoring that the editor's history and selection belong to.
var last_seen = @scoring

// Undo would erase what another tab has done to this gel, but does no harm to any other.
fn catch_up() {
  if @scoring != @last_seen { start_afresh() }
}

fn start_afresh() {
  editor.forget()
  @last_seen = @scoring
}

// The gels that have any scoring, with the latest first.
pub live started = @store.value.sheets.map(sheet => sheet.id)

pub live is_unreadable = @store.is_unreadable
pub live has_save_failed = @store.has_failed

pub fn unused_number() -> Number { next_unused(@open_id.number, @started.map(id => id.number)) }

pub fn open(id: GelId) {
  if id != @open_id {
    @open_id = id
    start_afresh()
  }

  @store.change(notebook => notebook.last_opened = id)
}

pub fn save(scoring: Scoring) {
  id = @open_id
  @last_seen = scoring
  @store.change(notebook => {
    notebook.sheets.retain(sheet => sheet.id != id)
    if scoring != Scoring() { notebook.sheets.insert(0, Sheet { id, scoring }) }
  })
}
