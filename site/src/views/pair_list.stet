// The pairs of plants that the gel can't tell apart.
import fields
import extra/data_table
import ../rules/pairs { Pair, Verdict }
import ../state/comparing
import ../state/findings

// `position` is the pair's place in the analysis, which has the best evidence first.
data Summary { position: Size, plants: Text, verdict: Verdict, shared: Int, unknown: Int }
pub Summary is fields.Fields

fn summarize(position: Size, pair: Pair) -> Summary {
  (first, second) = (findings.table.rows[pair.first], findings.table.rows[pair.second])
  Summary {
    position,
    plants: "{first.name()} and {second.name()}",
    verdict: pair.verdict(),
    shared: pair.count(:both_present),
    unknown: pair.count(:unknown),
  }
}

const columns = [
  data_table.column("plants", "Plants"),
  data_table.column("verdict", "Evidence"),
  data_table.column("shared", "Shared bands"),
  data_table.column("unknown", "Gaps"),
]

pub view PairList() {
  // One failed lane pairs with every other plant, which would bury the pairs that matter.
  var shows_all = false
  live pairs = findings.analysis.pairs
  live weak_count = @pairs.size - findings.duplicates.size
  live summaries = List
    .filled_by(@pairs.size, i => summarize(i, @pairs[i]))
    .filter(it => @shows_all or it.verdict != :too_little_data)
  live table = data_table.table(@summaries, it => "{it.position}", columns)

  <div class="pairs">
    <data_table.Table
      id="pairs"
      table={@table}
      label="Pairs"
      empty="No two plants with enough data look the same."
    >
      view cell(summary, field) {
        pair = @pairs.get(summary.position) else return
        match field {
          "plants" => <button
            class="link"
            aria-current={comparing.pair == pair}
            on.click={comparing.choose(pair.first, pair.second)}
          >
            {summary.plants}
          </button>
          "verdict" => <VerdictBadge verdict={summary.verdict}/>
          else => "{@table.cell_text(summary, field)}"
        }
      }
    </data_table.Table>
    if @table.page_count > 1 { <data_table.Footer table={@table}/> }
    if @weak_count > 0 {
      <label>
        <input type="checkbox" checked={edit @shows_all}/>
        "Show {@weak_count.with_noun("pair", "pairs")} with too little data to compare"
      </label>
    }
  </div>
}

pub view VerdictBadge(verdict: Verdict) {
  <span
    class="badge"
    class.success={verdict == :identical}
    class.warning={verdict == :match_with_gaps}
    class.danger={verdict == :different}
  >
    {verdict.label}
  </span>
}
