// The page doesn't use this. It joins a performance's claims into ones about a whole sitting, with
// any presses in any order, and whatever the clock says.
import ../rules/band { Band, Cue }
import ../rules/player { Speed }
import ./performance { Booking, Performance, are_in_order, was_played }
import ./speaker { Speaker }

pub type Move = step(elapsed: Int) | pause | set_speed(Speed) | jump(time: Int)

// The music last jumped to `landed_at`, and has since played `latest`, as far as `booked`.
pub data Rehearsal { whole: Booking, latest: List<Cue>, landed_at: Int, booked: Int }

pub fn rehearse(band: Band, moves: [Move]) -> Rehearsal {
  spec whole = result.whole
  claim was_played(Speaker.play.calls, band, whole.cues, whole.starts)

  // No note ever starts before one that was sent earlier.
  claim every i in 1..whole.starts.size { whole.starts[i - 1] <= whole.starts[i] }

  // Since the last jump, the speaker has had each note once, in the score's order.
  claim ends_with(whole.cues, result.latest)
  claim band.plays(result.latest, result.landed_at, result.booked)

  var performance = Performance(), landed_at = 0
  var cues = List<Cue>(), starts = List<Int>(), latest = List<Cue>()
  spec opening = performance.schedule.end()
  for move in moves {
    invariant was_played(Speaker.play.calls, band, cues, starts)
    invariant are_in_order(opening, starts, performance.schedule.end())
    invariant ends_with(cues, latest)
    invariant landed_at <= performance.player.booked
    invariant band.plays(latest, landed_at, performance.player.booked)

    match move {
      :step(elapsed) => {
        booking = performance.step(band, elapsed)
        cues.extend(booking.cues)
        starts.extend(booking.starts)
        latest.extend(booking.cues)
      }
      :pause => performance.pause()
      :set_speed(speed) => performance.set_speed(speed)
      :jump(time) => {
        performance.jump(time)
        landed_at = time
        latest.clear()
      }
    }
  }

  Rehearsal {
    whole: Booking { cues, starts },
    latest,
    landed_at,
    booked: performance.player.booked,
  }
}

spec fn ends_with(cues: [Cue], last: [Cue]) -> Bool {
  last.size <= cues.size and cues[cues.size - last.size..] == last
}
