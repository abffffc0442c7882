// The sentences below the presence table, which say who alone carries a band.
import ../rules/rarity
import ../rules/scale { BasePairs }
import ../state/findings

pub view UniqueBands() {
  if findings.table.rows.size > 1 {
    <div id="unique-bands">
      for plant, sizes in findings.unique_sizes key plant {
        if not sizes.is_empty() {
          <p>
            "Only " <strong>{findings.table.rows[plant].name()}</strong> " has the {bands(sizes)}."
          </p>
        }
      }
      if rarity.rules_out_unique_bands(findings.table) {
        <p>"No plant has a band of its own."</p>
      }
    </div>
    // One failed lane leaves no band unique, which mustn't look like proof that none is rare.
    if findings.table.rows.any(row => row.calls.any(call => call is :missing(_))) {
      <p id="gaps-note" class="muted">
        "Missing data is left out of the shares, and a band isn't counted as unique while any plant has a ? for it."
      </p>
    }
  }
}

fn bands(sizes: [BasePairs]) -> Text {
  require not sizes.is_empty()

  last = sizes.size - 1
  if last == 0 { return "{sizes[0]} bp band" }
  "{sizes[..last].map(size => "{size}").join(", ")} and {sizes[last]} bp bands"
}
