// Two plants' lanes side by side, straightened and turned so that their wells are on the left.
import ../gel/warp { Span, Warp }
import ../rules/calibration { Calibration }
import ../rules/pairs { Agreement, Pair }
import ../rules/rerun { Run }
import ../rules/sample { Sample }
import ../state/comparing
import ../state/display
import ../state/findings
import ../state/notebook
import ../state/runs
import ./labels { Label, that_fit }
import ./pair_list { VerdictBadge }
import ./picture { Picture }

table symbol(agreement: Agreement) -> Str {
  :both_present => "="
  :both_absent  => "·"
  :differ       => "≠"
  :unknown      => "?"
}

fn summary(pair: Pair) -> Text {
  if pair.compared() == 0 { return "No size group has data for both." }
  compared = "the {pair.compared().with_noun("size group", "size groups")} with data for both"
  match pair.count(:differ) {
    0 => "No difference in {compared}."
    else => "They differ in {pair.count(:differ)} of {compared}."
  }
}

fn explain_cut_off(pair: Pair) -> Text {
  names = [pair.first, pair.second]
    .filter_map(at => findings.table.rows.get(at))
    .filter(row => row.has_cut_off_mark())
    .map(row => row.name())
  marks = if names.size == 1 { "has a mark" } else { "have marks" }
  "Doubted reference marks have shortened the range, and {names.join(" and ")} {marks} beyond it. The plants may differ there."
}

fn warp_with(calibration: Calibration) -> Warp {
  Warp { calibration, by_size: Run.all.all(run => findings.analysis.calibration(run) is not none) }
}

// `calibration` is that of either run, since both are drawn to one scale.
pub view Comparison(pair: Pair, calibration: Calibration) {
  live warp = warp_with(calibration)
  live groups = findings.table.groups.list
  live span = @warp.span_for(@groups.first()?.high else 0, @groups.last()?.low else 0)
  live labels = List.filled_by(min(@groups.size, pair.agreements.size), i => {
    size = @groups[i].size()
    text = "{size}"
    Label {
      text,
      middle: @warp.depth_of(size),
      width: 4 * text.size,
      agreement: pair.agreements[i],
    }
  })

  live printed = that_fit(@labels)

  <figure class="dark" aria-label="Comparison">
    <figcaption class.with-rerun={notebook.has_rerun}>
      <PlantChoice
        label="Upper plant"
        row={pair.first}
        other={pair.second}
        on.choose={comparing.choose(value, pair.second)}
      />
      <PlantChoice
        label="Lower plant"
        row={pair.second}
        other={pair.first}
        on.choose={comparing.choose(pair.first, value)}
      />
      <VerdictBadge verdict={pair.verdict()}/>
    </figcaption>
    <div class="strips">
      <Strips row={pair.first} span={@span}/>
      <svg viewBox="{@span.start} 0 {@span.length} 30" role="img" aria-label={summary(pair)}>
        for i, label in @labels key i {
          <g class={label.agreement.name} transform="translate({label.middle} 0)">
            <text class="symbol" y="14">{symbol(label.agreement)}</text>
            if @printed.has(i) {
              // It's made to fit its width, whatever the font.
              <text class="size" y="25" textLength={label.width} lengthAdjust="spacingAndGlyphs">
                {label.text}
              </text>
            }
          </g>
        }
      </svg>
      <Strips row={pair.second} span={@span}/>
    </div>
    <p>{summary(pair)}</p>
    if pair.has_cut_off_mark and pair.verdict() == :match_with_gaps {
      <p>{explain_cut_off(pair)}</p>
    }
  </figure>
}

view PlantChoice(label: Str, row: Size, other: Size, on.choose: Size) {
  <select aria-label={label} value={row} on.change={on.choose(value)}>
    for i, choice in findings.table.rows key i {
      <option value="{i}" disabled={i == other}>"{choice.name()} (lane {choice.label()})"</option>
    }
  </select>
}

// With a rerun, a plant may have two lanes, so each says which it is.
view Strips(row: Size, span: Span) {
  plant = findings.table.rows.get(row) else return

  for sample in plant.samples key sample.run {
    if notebook.has_rerun {
      <small class="strip-label">"{plant.name()}, lane {sample.label()}{remark_on(sample)}"</small>
    }
    if findings.analysis.calibration(sample.run) is some(calibration) {
      <Strip
        warp={warp_with(calibration)}
        span={span}
        run={sample.run}
        x={comparing.middle_of(sample)}
      />
    }
  }
}

fn remark_on(sample: Sample) -> Text {
  range = sample.range else return " (not shown until its run has a reference range)"
  if sample.is_failed { return " (failed)" }
  if findings.table.groups.list.all(group => group.is_within(range)) { return "" }
  " (sized only from {range.smallest} to {range.largest} bp)"
}

view Strip(warp: Warp, span: Span, run: Run, x: Int) {
  live pixels = warp.strip(runs.of(run).photo, x, span)

  <Picture
    class="strip"
    pixels={@pixels}
    width={span.length}
    tint={display.tint}
    aria-hidden="true"
  />
}
