// The tools above the gel.
import icons { Icon }
import ../state/commands
import ../state/display
import ../state/editor
import ../state/notebook
import ../state/pointer { Tool }
import ./icon_button { IconButton }

fn icon_for(tool: Tool) -> icons.Drawing {
  match tool {
    :lanes => icons.columns_3
    :bands => icons.highlighter
    :pan => icons.hand
  }
}

pub view Toolbar() {
  <div class="toolbar">
    <div class="segmented" role="group" aria-label="Tool">
      for tool in Tool.all {
        <button aria-pressed={pointer.tool == tool} on.click={pointer.choose(tool)}>
          <Icon name={icon_for(tool)}/>
          {tool.label}
        </button>
      }
    </div>
    <div class="history">
      <IconButton
        label="Undo"
        icon={icons.undo_2}
        disabled={not editor.can_undo}
        on.click={editor.undo()}
      />
      <IconButton
        label="Redo"
        icon={icons.redo_2}
        disabled={not editor.can_redo}
        on.click={editor.redo()}
      />
      <IconButton
        label="Start over"
        icon={icons.eraser}
        disabled={editor.lanes.is_empty() and not notebook.has_rerun}
        on.click={commands.ask_to_start_over()}
      />
    </div>
    <button
      class="ghost straighten"
      aria-pressed={display.is_straightened}
      disabled={not display.can_straighten}
      data-tip="Redraw the gel as if it had run evenly"
      on.click={display.toggle_straightened()}
    >
      <Icon name={icons.align_justify}/>
      "Straighten"
    </button>
    <label class="exposure">
      <Icon name={icons.sun}/>
      <input
        type="range"
        aria-label="Exposure"
        data-tip="Exposure"
        min="-1"
        max="2.5"
        step="0.25"
        value={display.tint.exposure}
        on.input={display.set_exposure(value)}
      />
    </label>
    <IconButton
      label="Negative"
      icon={icons.contrast}
      aria-pressed={display.tint.is_negative}
      on.click={display.toggle_negative()}
    />
  </div>
}
