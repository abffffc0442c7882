// The selected lane: what's in it, its trace and its bands.
import icons { Icon }
import ../gel/gel { well_depth }
import ../gel/trace { Trace }
import ../rules/frame
import ../rules/ladder { Ladder }
import ../rules/lane { Lane, Role }
import ../rules/presence { Row }
import ../state/commands
import ../state/editor { Selection }
import ../state/findings
import ../state/runs
import ./band_panel { BandPanel }
import ./icon_button { IconButton }

pub view LanePanel(selection: Selection, lane: Lane) {
  <header>
    <h2>"Lane {editor.run.numbered(lane.number())}"</h2>
    <IconButton label="Previous lane" icon={icons.chevron_left} on.click={commands.step_lane(-1)}/>
    <IconButton label="Next lane" icon={icons.chevron_right} on.click={commands.step_lane(1)}/>
    <IconButton label="Remove lane" icon={icons.trash_2} on.click={commands.remove_lane()}/>
    <IconButton label="Close" icon={icons.x} on.click={editor.select(none)}/>
  </header>
  <LaneFields key={selection.lane} lane={lane}/>
  if findings.concerns.get(selection.lane) is some(some(concern)) {
    <p class="alert warning">{concern.advice()}</p>
  }
  if findings.table.row_for(editor.run, selection.lane) is some(row) and row.has_conflict() {
    <Disagreement row={row}/>
  }
  <TracePlot lane={lane} selected={selection.mark}/>
  <BandList selection={selection} lane={lane}/>
  if selection.mark is some(index) and lane.marks.get(index) is some(mark) {
    <BandPanel at={selection.lane} lane={lane} index={index} mark={mark}/>
  }
}

// The results send her to both lanes of a conflict, so each says what to look for.
view Disagreement(row: Row) {
  live sizes = List
    .filled_by(row.calls.size, i => (row.calls[i], findings.table.groups.list.get(i)))
    .filter_map(((call, group)) => if call is :missing(:conflict) { group?.size() } else { none })

  other = row.samples.first_where(sample => sample.run != editor.run) else return

  <p class="alert danger">
    <span>
      "The runs disagree at {@sizes.map(size => "{size}").join(", ")} bp. Check this lane and "
      <button
        class="link"
        on.click={commands.show_on_gel(other.run, Selection { lane: other.lane })}
      >
        "its other lane, {other.label()}"
      </button>
      "."
    </span>
  </p>
}

view LaneFields(lane: Lane) {
  live ladder = if lane.role is :reference(kind) { some(kind) } else { none }

  fn role_for(ladder: Ladder?) -> Role {
    if ladder is some(kind) { :reference(kind) } else { :plant }
  }

  <div class="fields">
    <label>"Name" <input value={lane.name} on.input={commands.rename_lane(value)}/></label>
    <label>
      "Contains"
      <select value={@ladder} on.change={commands.set_role(role_for(value))}>
        <option value="">"A plant"</option>
        <optgroup label="A reference">
          for kind in Ladder.all { <option value={kind.name}>{kind.label}</option> }
        </optgroup>
      </select>
    </label>
  </div>
  <label>
    <input
      type="checkbox"
      role="switch"
      checked={lane.is_failed}
      on.change={commands.toggle_failed()}
    />
    "This lane failed"
  </label>
}

// The lane's brightness, from its well on the left to the end of the gel on the right.
view TracePlot(lane: Lane, selected: Size?) {
  live outline = lane.outline
  live brightness = Trace.of(runs.open.photo, @outline).brightness
  live points = List.filled_by(frame.height, depth => {
    "{depth},{(130.0 - @brightness[depth] / 2.0).to_fixed(1)}"
  })

  <svg
    class="trace"
    viewBox="{well_depth} 0 {frame.height - well_depth} 130"
    role="img"
    aria-label="The lane's brightness, from its well down"
  >
    <polygon points="0,140 {@points.join(" ")} {frame.height},140"/>
    for i, mark in lane.marks key i {
      <line
        class.uncertain={mark.is_uncertain}
        class.selected={selected == i}
        x1={mark.depth}
        x2={mark.depth}
        y2="130"
      />
    }
  </svg>
}

view BandList(selection: Selection, lane: Lane) {
  live sizes = findings.analysis.sizes_in(editor.run, selection.lane, lane)

  <div class="bands" role="group" aria-label="Bands">
    for i, mark in lane.marks key i {
      <button
        class="small band"
        class.uncertain={mark.is_uncertain}
        aria-pressed={selection.mark == i}
        on.click={editor.select(Selection { ..selection, mark: i })}
      >
        if @sizes[i] is some(size) { "{size}" } else { "No size" }
        if mark.is_uncertain { "?" }
      </button>
    }
    <button class="small ghost" on.click={commands.find_bands_in_lane()}>
      <Icon name={icons.sparkles}/>
      "Find in this lane"
    </button>
  </div>
}
