// The scoring of each gel, which is saved in the browser.
import json { Json }
import storage
import ../gel/gel { Gel, GelId }
import ../gel/photo { Photo }
import ../rules/scoring { Scoring }
import ./editor

pub data Sheet { id: GelId, scoring: Scoring }

data Notebook {
  last_opened: GelId = GelId { number: 1, quality: :typical },
  sheets: List<Sheet> = [],
}

Notebook is Json

// Undo would otherwise erase what another tab has done.
live store = storage.slot("gel-notebook", Notebook {}, on.outside_change: editor.forget())

// Each tab keeps to its own gel.
var open_id = @store.value.last_opened

pub live gel = Gel(@open_id)
pub live photo = Photo.of(@gel)

pub live scoring =
  @store.value.sheets.first_where(sheet => sheet.id == @open_id)?.scoring else Scoring()

pub fn save(scoring: Scoring) {
  id = @open_id
  @store.change(notebook => {
    notebook.sheets.retain(sheet => sheet.id != id)
    notebook.sheets.insert(0, Sheet { id, scoring })
  })
}
