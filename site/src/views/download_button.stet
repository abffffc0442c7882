// A button that saves some of the results as a CSV file.
import browser
import icons { Icon }
import ../rules/exports
import ../state/findings
import ../state/notebook

pub table Export | label: Str {
  presence       | "Export table"
  pairs          | "Export pairs"
  bands          | "Export bands and notes"
}

fn download(kind: Export) {
  contents = match kind {
    :presence => exports.presence(findings.table)
    :pairs => exports.pairs(findings.analysis)
    :bands => exports.bands(findings.table)
  }

  // Without the mark at the start, Excel would garble any letter that isn't ASCII.
  id = notebook.gel.id
  Files.download(File(["\u{feff}{contents}"], "gel-{id.number}-{id.quality.name}-{kind.name}.csv"))
}

pub view DownloadButton(kind: Export) {
  <button on.click={download(kind)}><Icon name={icons.download}/>{kind.label}</button>
}
