// A crossing is a planet passing in front of a pinned note, as home sees it.
import ./ring { Pitch, Ring, angle_of, slot_angle }
import ./track { Heading, Leg, Track, is_marked }

pub data Crossing { time: Int, mark: Int, pitch: Pitch, leg_number: Int, heading: Heading }

// This defines the crossings of a whole performance, without any frames or speed.
pub spec fn is_crossing(track: Track, ring: Ring, crossing: Crossing) -> Bool {
  leg = track.leg(crossing.leg_number)

  // The first two lines only rule out numbers that are too large for an Int.
  track.leg(crossing.leg_number) returns _
    and track.time_at(crossing.leg_number, angle_of(crossing.mark)) returns _
    and ring.pitch_at(crossing.mark) == crossing.pitch
    and leg.has_angle(angle_of(crossing.mark))
    and crossing.heading == leg.heading()
    and crossing.time == track.time_at(crossing.leg_number, angle_of(crossing.mark))
}

// Returns the crossings that come after `from`, up to and including `to`, in order of time.
pub fn crossings(track: Track, ring: Ring, from: Int, to: Int) -> List<Crossing> {
  // Each one is listed exactly once, and nothing else is.
  claim every crossing: Crossing {
    result.count_of(crossing)
      == Int(is_crossing(track, ring, crossing) and from < crossing.time <= to)
  }

  claim every i in 1..result.size { result[i - 1].time <= result[i].time }

  var found = List<Crossing>()
  first = track.leg_number_at(from)
  for number in first..=track.leg_number_at(to) {
    invariant every crossing: Crossing {
      found.count_of(crossing) == Int(
        is_crossing(track, ring, crossing)
          and from < crossing.time <= to
          and first <= crossing.leg_number < number
      )
    }

    found.append(crossings_on_leg(track, ring, number, from, to))
  }

  found.sorted_by(crossing => crossing.time)
}

fn crossings_on_leg(track: Track, ring: Ring, number: Int, from: Int, to: Int) -> List<Crossing> {
  claim every crossing: Crossing {
    result.count_of(crossing) == Int(
      is_crossing(track, ring, crossing)
        and from < crossing.time <= to
        and crossing.leg_number == number
    )
  }

  leg = track.leg(number)
  var found = List<Crossing>()
  for mark in min(leg.from, leg.to).floor_div(slot_angle)..=max(leg.from, leg.to)
      .floor_div(slot_angle) {
    invariant every crossing: Crossing {
      found.count_of(crossing) == Int(
        is_crossing(track, ring, crossing)
          and from < crossing.time <= to
          and crossing.leg_number == number
          and crossing.mark < mark
      )
    }

    pitch = ring.pitch_at(mark) else continue
    if not leg.has_angle(angle_of(mark)) { continue }
    time = track.time_within(number, angle_of(mark), from, to) else continue
    found.push(Crossing { time, mark, pitch, leg_number: number, heading: leg.heading() })
  }

  found
}

// A note sounds backward if, and only if, it falls in a stretch that the score marks.
pub proof fn marked_reversals_are_the_audible_ones(
  track: Track,
  ring: Ring,
  crossing: Crossing,
  from: Int,
  to: Int,
) {
  require is_crossing(track, ring, crossing), from <= crossing.time <= to

  claim if track.stretches(from, to) returns marked {
    is_marked(marked, crossing.time) == (crossing.heading == :backward)
  }
}

fn crossing_on(track: Track, number: Int, mark: Int, pitch: Pitch) -> Crossing {
  time = track.time_at(number, angle_of(mark))
  Crossing { time, mark, pitch, leg_number: number, heading: track.leg(number).heading() }
}

// A note strictly inside a backward stretch is crossed forward, then backward, then forward, and at
// no other time on that trip round the sky.
pub proof fn crossed_three_times(
  track: Track,
  ring: Ring,
  mark: Int,
  pitch: Pitch,
  before: Int,
  back: Int,
  after: Int,
) {
  require ring.pitch_at(mark) == pitch, before + 1 == back, back + 1 == after
  require track.leg(back).to < angle_of(mark) < track.leg(back).from

  spec first = crossing_on(track, before, mark, pitch)
  spec second = crossing_on(track, back, mark, pitch)
  spec third = crossing_on(track, after, mark, pitch)
  claim first.time < second.time < third.time
  claim first.heading == :forward and second.heading == :backward and third.heading == :forward
  claim every crossing: Crossing {
    (is_crossing(track, ring, crossing) and crossing.mark == mark)
      == (crossing == first or crossing == second or crossing == third)
  }
}
