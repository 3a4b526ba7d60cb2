// The player moves through the sky's time, and hands out the notes to sound. It works a little
// ahead of the playhead, so that each note can be booked for its exact moment.
import ./crossing { Crossing, crossings, is_crossing }
import ./ring { Ring }
import ./system { Voice }
import ./units { ticks_per_day }

pub table Speed | label: Str | days_per_second: Int {
  half          | "½×"       | 6
  normal        | "1×"       | 12
  double        | "2×"       | 24
  fast          | "8×"       | 96
  fastest       | "32×"      | 384
}

pub fn Speed.ticks_in(self, time: Duration) -> Int {
  time.micros() * @days_per_second * (ticks_per_day / 1000) / 1000
}

pub fn Speed.seconds_for(self, ticks: Int) -> F64 {
  F64(ticks) / F64(@days_per_second * ticks_per_day)
}

// The playhead is at `now`, and every note up to `booked` has been handed out.
pub type Player { pub readonly now: Int, pub readonly booked: Int }
  // The playhead never passes a note that hasn't been handed out.
  claim @now <= @booked

pub fn Player.new(time: Int) -> Player { Player { now: time, booked: time } }

// Moves the playhead on, and returns each voice's new notes up to `lead` ticks beyond it. After a
// stall the playhead goes no further than what was booked, so the music waits and skips nothing.
pub fn Player.advance(
  edit self,
  voices: [Voice],
  ring: Ring,
  elapsed: Int,
  lead: Int,
) -> List<List<Crossing>> {
  require elapsed >= 0, lead >= 0
  claim @booked >= old @booked and @booked >= @now + lead
  claim @now == min(old @now + elapsed, old @booked)

  // Each call takes up just where the last one stopped, so no note is lost or doubled at any speed.
  claim result.size == voices.size
  claim every i, voice in voices {
    every crossing: Crossing {
      result[i].count_of(crossing)
        == Int(is_crossing(voice.track, ring, crossing) and old @booked < crossing.time <= @booked)
    }
  }

  from = @booked
  @now = min(@now + elapsed, from)
  @booked = max(@now + lead, from)
  voices.map(voice => crossings(voice.track, ring, from, @booked))
}
