// The gel and the photograph of each run. They're made from the gel's id, and so aren't saved.
import ../gel/gel { Gel }
import ../gel/photo { Photo }
import ../rules/rerun { Run }
import ./editor
import ./notebook

pub data PhotographedGel { gel: Gel, photo: Photo }

fn photographed(gel: Gel) -> PhotographedGel { PhotographedGel { gel, photo: Photo.of(gel) } }

// This has a name of its own so that the rerun isn't photographed again at each change of a mark.
live choice = notebook.scoring.rerun?.choice

pub live first = photographed(Gel(notebook.open_id))
pub live rerun = @choice.map(it => photographed(@first.gel.rerun(it)))

// The run that's on the bench.
pub live open = of(editor.run)

// `run` has to be the open run, or that of one of the table's lanes. Each of those is there, since
// a rerun that's removed is closed, and takes its lanes with it.
pub fn of(run: Run) -> PhotographedGel {
  if run == :first { @first } else { @rerun else panic("only a gel with a rerun is asked for it") }
}
