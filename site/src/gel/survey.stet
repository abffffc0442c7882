// What the photograph shows below each well, however the lanes have been outlined and marked.
import ../rules/frame { Depth }
import ../rules/lane { Outline }
import ./assist { lane_width }
import ./gel { Gel }
import ./photo { Photo }
import ./trace { Trace }

// `x` is the middle of the well.
pub data Sighting { x: Int, bands: List<Depth>, is_smeared: Bool }

pub fn sightings(gel: Gel, photo: Photo) -> List<Sighting> {
  gel.wells.map(well => look_below(well.x, photo))
}

fn look_below(x: Int, photo: Photo) -> Sighting {
  outline = Outline.of(x - lane_width / 2, x + lane_width / 2) else panic("each well is on the gel")
  below = Trace.of(photo, outline)
  Sighting { x, bands: below.bands().map(band => band.depth), is_smeared: below.is_smeared() }
}
