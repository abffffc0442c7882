// The scoring of each gel, which is saved in the browser. Each has a key of its own, so that
// neither damage to one nor a save of it can reach another.
import json { Json }
import storage
import ../gel/gel { GelId, Number, Quality, next_unused }
import ../rules/scoring { Scoring }
import ./editor
import ./old_notebook { OldNotebook }

const key_prefix = "gel-scoring/"

fn key_for(id: GelId) -> Text { "{key_prefix}{id.number}/{id.quality.name}" }

fn id_in(key: Str) -> GelId? {
  (number, quality) = (try key.strip_prefix(key_prefix)).cut('/')
  GelId { number: try Number.of(try number.to_int()), quality: try Quality.from_name(try quality) }
}

// A scoring is none if it couldn't be read.
fn read_stored() -> Map<GelId, Scoring?> {
  var found = Map<GelId, Scoring?>()
  for key in Storage.keys(:local) {
    if id_in(key) is some(id) and Storage.get(:local, key) is some(text) {
      found[id] = json.try_decode<Scoring>(text)
    }
  }

  found
}

var stored = read_stored()
live other_tabs = storage.watch(key_prefix, on.outside_change: read_again())

// The changes that the browser has refused to store.
var unsaved = Map<GelId, Scoring>()

// A gel is read from here until it's first changed. This is never written, so damage in it is kept.
live old = storage.slot(
  "gel-notebook",
  OldNotebook {},
  from_text: old_notebook.read,
  on.outside_change: catch_up(),
)

// Losing this costs no work. `changed` has the latest first.
data Recent is Json { opened: GelId? = none, changed: List<GelId> = [] }

live recent = storage.slot("recent-gels", Recent {}, shows_notice: false)

// Each tab keeps to its own gel.
pub var open_id = @recent.value.opened else @old.value.last_opened

type Entry = never_saved | damaged | scored(Scoring)

fn entry_for(id: GelId) -> Entry {
  if @unsaved.get(id) is some(scoring) { return :scored(scoring) }
  saved = @stored.get(id)
    else @old.value.sheets.first_where(sheet => sheet.id == id).map(sheet => sheet.scoring)
    else return :never_saved
  if saved is some(scoring) { :scored(scoring) } else { :damaged }
}

live entry = entry_for(@open_id)

pub live scoring = if @entry is :scored(found) { found } else { Scoring() }
pub live has_rerun = @scoring.rerun is not none

// The scoring that the editor's history and selection belong to.
var last_seen = @scoring

// A late save mustn't replace what another tab has since saved for the same gel.
fn read_again() {
  latest = read_stored()
  @unsaved.retain((id, _) => latest.get(id) == @stored.get(id))
  @stored = latest
  catch_up()
}

// Undo would erase what another tab has done to this gel, but does no harm to any other.
fn catch_up() {
  if @scoring != @last_seen { start_afresh() }
}

fn start_afresh() {
  editor.forget()
  @last_seen = @scoring
}

live known = @recent.value.changed
  + @unsaved.keys()
  + @stored.keys()
  + @old.value.sheets.map(sheet => sheet.id)

// The gels that have any scoring, even a damaged one, with the latest first.
pub live started = Set.of(@known).keys().filter(id => match entry_for(id) {
  :never_saved => false
  :damaged => true
  :scored(found) => found != Scoring()
})

pub live is_unreadable = @entry is :damaged
pub live may_be_lost = @entry is :never_saved and @old.value.may_lack_gels
pub live has_save_failed = not @unsaved.is_empty()

pub fn unused_number() -> Number { next_unused(@open_id.number, @started.map(id => id.number)) }

pub fn open(id: GelId) {
  if id != @open_id {
    @open_id = id
    start_afresh()
  }

  store_unsaved()
  @recent.change(it => it.opened = id)
}

// A blank scoring is stored too, or the old notebook's would come back.
pub fn save(scoring: Scoring) {
  id = @open_id
  @last_seen = scoring
  @unsaved[id] = scoring
  store_unsaved()
  @recent.change(it => it.changed = [id] + it.changed.filter(other => other != id))
}

fn store_unsaved() {
  for id, scoring in copy @unsaved {
    if Storage.set(:local, key_for(id), json.encode(scoring)) {
      @stored[id] = some(scoring)
      _ = @unsaved.swap_remove(id)
    }
  }
}
