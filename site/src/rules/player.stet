// The player moves through the music's time, and hands out the notes to sound. It works a little
// ahead of the playhead, so that each note can be booked for its exact moment.
import ./course { Course, Cue }
import ./ring { Ring }
import ./system { Voice }
import ./units { ticks_per_day }

pub table Speed | label: Str | days_per_second: Int {
  half          | "½×"       | 6
  normal        | "1×"       | 12
  double        | "2×"       | 24
  fast          | "8×"       | 96
  fastest       | "32×"      | 384
}

pub fn Speed.is_hurried(self) -> Bool { self is :fast | :fastest }

pub fn Speed.ticks_per_ms(self) -> Int { @days_per_second * (ticks_per_day / 1000) }

// These products would overflow an Int after three days at top speed.
pub fn Speed.ticks_in(self, micros: Int) -> Int {
  Int((i128(micros) * @ticks_per_ms()).floor_div(1000))
}

// Returns the most ticks for which `micros_for` gives no more than `micros`.
pub fn Speed.last_tick_in(self, micros: Int) -> Int {
  Int(((i128(micros) + 1) * @ticks_per_ms() - 1).floor_div(1000))
}

pub fn Speed.micros_for(self, ticks: Int) -> Int {
  Int((i128(ticks) * 1000).floor_div(@ticks_per_ms()))
}

// The playhead is at `now`, and every note up to `booked` has been handed out.
pub type Player { pub readonly now: Int, pub readonly booked: Int, pub readonly course: Course }
  // The playhead never passes a note that hasn't been handed out.
  claim @now <= @booked

pub fn Player.new(time: Int, course: Course = Course {}) -> Player {
  Player { now: time, booked: time, course }
}

// Moves the playhead on to `heard`, and returns each voice's new notes up to `until`. After a stall
// the playhead goes no further than what was booked, so the music waits and skips nothing.
pub fn Player.advance(
  edit self,
  voices: [Voice],
  ring: Ring,
  heard: Int,
  until: Int,
) -> List<List<Cue>> {
  claim @booked == max(until, old @booked)
  claim @now == min(max(heard, old @now), old @booked)
  claim @course == old @course

  // Each call takes up just where the last one stopped, so no note is lost or doubled at any speed.
  claim result.size == voices.size
  claim every i, voice in voices {
    every cue: Cue {
      result[i].count_of(cue) == Int(
        cue.voice == i
          and @course.meets(voice.track, ring, cue)
          and old @booked < cue.time <= @booked
      )
    }
  }

  from = @booked
  @now = heard.clamp(@now, from)
  @booked = max(until, from)
  List.filled_by(voices.size, i => @course.cues(i, voices[i].track, ring, from, @booked))
}
