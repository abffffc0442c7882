// A button that saves some of the results as a CSV file.
import browser
import icons { Icon }
import ../gel/warning_cells
import ../rules/exports
import ../state/editor
import ../state/findings
import ../state/notebook

pub table Export | label: Str {
  presence       | "Export table"
  pairs          | "Export pairs"
  bands          | "Export bands and notes"
}

fn download(kind: Export) {
  warnings = warning_cells.for_rows(editor.whole, findings.table, findings.flags)
  contents = match kind {
    :presence => exports.presence(findings.table, warnings)
    :pairs => exports.pairs(findings.analysis, warnings)
    :bands => exports.bands(findings.table, warnings)
  }

  // Without the mark at the start, Excel would garble any letter that isn't ASCII.
  id = notebook.open_id
  Files.download(File(["\u{feff}{contents}"], "gel-{id.number}-{id.quality.name}-{kind.name}.csv"))
}

pub view DownloadButton(kind: Export) {
  <button on.click={download(kind)}><Icon name={icons.download}/>{kind.label}</button>
}
