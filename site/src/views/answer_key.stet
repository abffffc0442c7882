// The truth about the gel, which stays folded away until it's asked for.
import ../gel/answers
import ../state/editor
import ../state/findings
import ../state/runs

pub view AnswerKey() {
  var is_shown = false

  <div class="key">
    <button class="link" aria-expanded={@is_shown} on.click={@is_shown = not @is_shown}>
      if @is_shown { "Hide the answer" } else { "This gel is simulated. Check the answer" }
    </button>
    if @is_shown {
      <ul aria-label="Answers">
        for answer in answers.answers(runs.first.gel, editor.whole, findings.analysis)
            key (answer.first, answer.second) {
          <li>
            <span
              class="badge"
              class.success={answer.outcome == :found}
              class.danger={answer.outcome == :missed}
              class.warning={answer.outcome is :hidden | :lookalike}
            >
              {answer.outcome.label}
            </span>
            " "
            <strong>"{answer.first} and {answer.second}."</strong>
            " {answer.outcome.explanation}"
          </li>
        }
      </ul>
    }
  </div>
}
