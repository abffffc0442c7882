// What the scoring shows, below the gel.
import ../state/commands
import ../state/editor
import ../state/findings
import ./presence_table { PresenceTable }

pub view Results() {
  <div id="results">
    if findings.table.groups.list.is_empty() {
      <section class="waiting">
        <h2>"No results yet"</h2>
        <p class="muted">
          if findings.calibration is none {
            "Outline the lanes, mark their bands and label a reference lane. Sizes need at least two certain bands that all the references share."
          } else {
            "Mark some bands in a plant's lane, within the range of the references."
          }
        </p>
      </section>
    } else {
      <section aria-label="Presence">
        <header>
          <hgroup>
            <h2>"Presence table"</h2>
            <p>
              "{findings.table.rows.size.with_noun("plant", "plants")} in {findings.table.groups.list.size.with_noun("size group", "size groups")}, named by their sizes in base pairs."
            </p>
          </hgroup>
          <ToleranceField/>
        </header>
        <PresenceTable/>
      </section>
    }
  </div>
}

view ToleranceField() {
  live tolerance = editor.shown.scoring.tolerance
  live percent = "{(F64(@tolerance) / 10.0).to_fixed(1)}%"

  <label class="tolerance">
    <span>"Group sizes within " <strong>{@percent}</strong></span>
    <input
      type="range"
      aria-label="Tolerance"
      aria-valuetext={@percent}
      min="5"
      max="100"
      step="5"
      value={@tolerance}
      on.input={commands.set_tolerance(value)}
    />
  </label>
}
