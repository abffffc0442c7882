// The sentences below the presence table, which say who alone carries a band.
import ../rules/rarity
import ../rules/scale { BasePairs }
import ../state/findings
import ../wording { listed }
import ./lane_warning { LaneWarning }

pub view UniqueBands() {
  live candidates = rarity.candidates(findings.table)

  if findings.table.rows.size > 1 {
    <LaneWarning/>
    <div id="unique-bands">
      for plant, sizes in findings.unique_sizes key plant {
        if not sizes.is_empty() {
          <p>
            "Only " <strong>{name_of(plant)}</strong> " has the {bands(sizes)}."
          </p>
        }
      }
      for candidate in @candidates key candidate.size {
        <p>
          <strong>{name_of(candidate.plant)}</strong>
          " may be the only plant with the {candidate.size} bp band, but data is missing for {listed(candidate.unknown.map(plant => name_of(plant)))}."
        </p>
      }
      if rarity.rules_out_unique_bands(findings.table) {
        <p>"No plant has a band of its own."</p>
      } else if @candidates.is_empty() and findings.unique_sizes.all(sizes => sizes.is_empty()) {
        <p>"No plant is known to have a band of its own."</p>
      }
    </div>
    // One failed lane leaves no band unique, which mustn't look like proof that none is rare.
    if rarity.has_gaps(findings.table) {
      <p id="gaps-note" class="muted">
        "Missing data is left out of the shares, and a band isn't counted as unique while any plant has a ? for it."
      </p>
    }
  }
}

fn name_of(plant: Size) -> Text { findings.table.rows[plant].name() }

fn bands(sizes: [BasePairs]) -> Text {
  "{listed(sizes.map(size => "{size}"))} bp {if sizes.size == 1 { "band" } else { "bands" }}"
}
