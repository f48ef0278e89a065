// One instant in the workshop, whether on the bench or in the middle of a day.
import ./events { Event, Kind }
import ./pen { Pose }

// An event that's under way. `progress` goes from 0 to 1.
pub data Passing { kind: Kind, progress: F64 }

pub fn passing(event: Event, sample: Int) -> Passing {
  Passing { kind: event.kind, progress: event.progress(sample) }
}

pub data Snapshot { sample: Int, microns: F64, pose: Pose, passing: List<Passing> }
