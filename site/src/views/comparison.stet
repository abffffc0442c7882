// Two plants' lanes side by side, straightened and turned so that their wells are on the left.
import ../gel/warp { Span, Warp }
import ../rules/calibration { Calibration }
import ../rules/pairs { Agreement, Pair }
import ../state/comparing
import ../state/display
import ../state/findings
import ../state/notebook
import ./labels { Label, that_fit }
import ./pair_list { VerdictBadge }
import ./picture { Picture }

table symbol(agreement: Agreement) -> Str {
  :both_present => "="
  :both_absent  => "·"
  :differ       => "≠"
  :unknown      => "?"
}

fn summary(pair: Pair) -> Text {
  if pair.compared() == 0 { return "No size group has data for both." }
  compared = "the {pair.compared().with_noun("size group", "size groups")} with data for both"
  match pair.count(:differ) {
    0 => "No difference in {compared}."
    else => "They differ in {pair.count(:differ)} of {compared}."
  }
}

fn explain_cut_off(pair: Pair) -> Text {
  names = [pair.first, pair.second]
    .filter_map(at => findings.table.rows.get(at))
    .filter(row => row.is_cut_off())
    .map(row => row.name())
  marks = if names.size == 1 { "has a mark" } else { "have marks" }
  "Doubted reference marks have shortened the range, and {names.join(" and ")} {marks} beyond it. The plants may differ there."
}

pub view Comparison(pair: Pair, calibration: Calibration) {
  live warp = Warp { calibration }
  live groups = findings.table.groups.list
  live span = @warp.span_for(@groups.first()?.high else 0, @groups.last()?.low else 0)
  live labels = List.filled_by(min(@groups.size, pair.agreements.size), i => {
    size = @groups[i].size()
    text = "{size}"
    Label {
      text,
      middle: @warp.depth_of(size),
      width: 4 * text.size,
      agreement: pair.agreements[i],
    }
  })

  live printed = that_fit(@labels)

  <figure class="dark" aria-label="Comparison">
    <figcaption>
      <PlantChoice
        label="Upper plant"
        row={pair.first}
        other={pair.second}
        on.choose={comparing.choose(value, pair.second)}
      />
      <PlantChoice
        label="Lower plant"
        row={pair.second}
        other={pair.first}
        on.choose={comparing.choose(pair.first, value)}
      />
      <VerdictBadge verdict={pair.verdict()}/>
    </figcaption>
    <div class="strips">
      <Strip warp={@warp} span={@span} x={comparing.middle_of(findings.table.rows[pair.first].samples[0])}/>
      <svg viewBox="{@span.start} 0 {@span.length} 30" role="img" aria-label={summary(pair)}>
        for i, label in @labels key i {
          <g class={label.agreement.name} transform="translate({label.middle} 0)">
            <text class="symbol" y="14">{symbol(label.agreement)}</text>
            if @printed.has(i) {
              // It's made to fit its width, whatever the font.
              <text class="size" y="25" textLength={label.width} lengthAdjust="spacingAndGlyphs">
                {label.text}
              </text>
            }
          </g>
        }
      </svg>
      <Strip warp={@warp} span={@span} x={comparing.middle_of(findings.table.rows[pair.second].samples[0])}/>
    </div>
    <p>{summary(pair)}</p>
    if pair.is_cut_off and pair.verdict() == :match_with_gaps { <p>{explain_cut_off(pair)}</p> }
  </figure>
}

view PlantChoice(label: Str, row: Size, other: Size, on.choose: Size) {
  <select aria-label={label} value={row} on.change={on.choose(value)}>
    for i, choice in findings.table.rows key i {
      <option value="{i}" disabled={i == other}>
        "{choice.name()} (lane {choice.label()})"
      </option>
    }
  </select>
}

view Strip(warp: Warp, span: Span, x: Int) {
  live pixels = warp.strip(notebook.photo_of(:first), x, span)

  <Picture
    class="strip"
    pixels={@pixels}
    width={span.length}
    tint={display.tint}
    aria-hidden="true"
  />
}
