// One instrument, run through one day, and how well it did.
import ./day { Day }
import ./events { Timetable, samples_per_day }
import ./parts { Instrument }
import ./pen { Pose, record }
import ./snapshot { Snapshot, passing }
import ./verdicts { Logbook, judge }

pub type Trial {
  pub readonly instrument: Instrument,
  timetable: Timetable,
  pub readonly ground: List<F64>,
  pub readonly poses: List<Pose>,
  pub readonly logbook: Logbook,
}
  claim @ground.size == samples_per_day and @poses.size == samples_per_day
  claim @logbook.entries.size == @timetable.events.size

pub fn Trial.new(instrument: Instrument, day: Day) -> Trial {
  claim never panics
  claim result.logbook.entries.size == day.timetable.events.size
  claim every i in 0..day.timetable.events.size {
    identical(result.logbook.entries[i].event, day.timetable.events[i])
  }

  // The paper has this instrument's ink, under the ground that really shook it.
  claim result.instrument == instrument and identical(result.ground, day.ground)
  claim identical(result.poses, record(instrument, day.ground))

  // The ink that's judged is the ink that's on the paper.
  claim identical(result.logbook, judge(result.poses.map(pose => pose.ink), day.timetable.events))

  poses = record(instrument, day.ground)
  logbook = judge(poses.map(pose => pose.ink), day.timetable.events)
  Trial { instrument, timetable: day.timetable, ground: day.ground, poses, logbook }
}

// The same day, with another instrument.
pub fn Trial.rerun(self, instrument: Instrument) -> Trial {
  claim result.instrument == instrument
  claim identical(result.ground, @ground) and identical(result.timetable, @timetable)

  Trial(instrument, Day { timetable: @timetable, ground: @ground })
}

pub fn Trial.snapshot(self, sample: Int) -> Snapshot {
  under_way = @logbook.entries.filter(entry => entry.event.covers(sample))
  Snapshot {
    sample,
    microns: @ground[sample],
    pose: @poses[sample],
    passing: under_way.map(entry => passing(entry.event, sample)),
  }
}
