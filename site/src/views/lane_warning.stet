// Asks her to check the lanes that could make the results wrong, with a link to each.
import ../state/commands
import ../state/editor { Selection }
import ../state/findings

pub view LaneWarning() {
  live disputed = findings.table.rows.filter(row => row.has_conflict()).map(row => row.name())

  if not findings.lanes_to_check.is_empty() {
    <p class="alert warning">
      <span>
        "Before you rely on these results, check "
        for i, place in findings.lanes_to_check key i {
          (run, at) = place
          if i > 0 { " " }
          <span class="unbroken">
            <button class="link" on.click={commands.show_on_gel(run, Selection { lane: at })}>
              "lane {run.numbered(editor.whole.lanes_of(run)[at].number())}"
            </button>
            if i + 1 < findings.lanes_to_check.size { "," } else { "." }
          </span>
        }
        if not @disputed.is_empty() { " The runs disagree about {@disputed.join(", ")}." }
      </span>
    </p>
  }
}
