// What the scoring shows, below the gel.
import icons { Icon }
import ../rules/scoring { finest_tolerance }
import ../state/commands
import ../state/comparing
import ../state/editor
import ../state/findings
import ../state/notebook
import ./answer_key { AnswerKey }
import ./comparison { Comparison }
import ./download_button { DownloadButton }
import ./lane_warning { LaneWarning }
import ./pair_list { PairList }
import ./presence_table { PresenceTable }
import ./unique_bands { UniqueBands }

pub view Results() {
  live calibration =
    findings.analysis.calibration(:first) else findings.analysis.calibration(:rerun)

  <div id="results">
    if not findings.has_results {
      <section class="waiting">
        <h2>"No results yet"</h2>
        <p class="muted">
          if @calibration is none {
            "Outline the lanes, mark their bands and label a reference lane. Sizes need at least two certain bands that all the references share."
          } else {
            "Mark some bands in a plant's lane, within the range of the references."
          }
        </p>
      </section>
    } else {
      <section aria-label="Duplicates">
        <header>
          <hgroup>
            <h2>"Plants that can't be told apart"</h2>
            <p>
              "In no size group is one of the two present and the other absent. They may be duplicates, or may differ where this gel can't see."
            </p>
          </hgroup>
          <DownloadButton kind={:pairs}/>
        </header>
        <LaneWarning/>
        <div class="pairs-and-strips">
          <div class="stack">
            <PairList/>
            <AnswerKey key={notebook.open_id}/>
          </div>
          if comparing.pair is some(pair) and @calibration is some(calibration) {
            <Comparison pair={pair} calibration={calibration}/>
          }
        </div>
      </section>
      <section aria-label="Presence">
        <header>
          <hgroup>
            <h2>"Presence table"</h2>
            <p>
              "{findings.table.rows.size.with_noun("plant", "plants")} in {findings.table.groups.list.size.with_noun("size group", "size groups")}, named by their sizes in base pairs."
            </p>
          </hgroup>
          <ToleranceField/>
          <div class="row"><DownloadButton kind={:presence}/><DownloadButton kind={:bands}/></div>
        </header>
        <PresenceTable/>
        <UniqueBands/>
      </section>
    }
  </div>
}

// A link from the top of the page, since the results are out of sight while the gel is scored.
pub view ResultsLink() {
  if findings.has_results {
    <a class="button" href="#results">
      {findings.duplicates.size.with_noun("possible duplicate", "possible duplicates")}
      <Icon name={icons.arrow_down}/>
    </a>
  }
}

view ToleranceField() {
  live tolerance = editor.shown.scoring.tolerance
  live percent = "{(F64(@tolerance) / 10.0).to_fixed(1)}%"

  <label class="tolerance">
    <span>"Group sizes within " <strong>{@percent}</strong></span>
    <input
      type="range"
      aria-label="Tolerance"
      aria-valuetext={@percent}
      min={finest_tolerance}
      max="100"
      step="5"
      value={@tolerance}
      on.input={commands.set_tolerance(value)}
    />
  </label>
}
