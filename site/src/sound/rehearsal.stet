// The page doesn't use this. It joins a performance's claims into ones about all that follows a
// change of band, with any presses in any order, and whatever the clock says.
import ../rules/band { Band }
import ../rules/course { Course, Cue }
import ../rules/player { Speed }
import ./performance { Booking, Performance, was_played }
import ./speaker { Speaker }

pub type Move = step(elapsed: Int) | pause | set_speed(Speed) | jump(time: Int)

pub data Given { cue: Cue, start: Int }

// The speaker has kept `earlier`, and then `latest` since the band took over or the music last
// jumped, which left the playhead at `landed_at`.
pub data Kept { earlier: List<Given>, latest: List<Given>, landed_at: Int }

// `whole` also has the notes that were taken back.
pub data Rehearsal { whole: Booking, kept: Kept }

pub fn rehearse(edit performance: Performance, band: Band, moves: [Move]) -> Rehearsal {
  claim was_played(Speaker.play.calls, band, result.whole.cues, result.whole.starts)

  // No note that's kept ever starts before one that was sent earlier.
  claim result.kept.is_in_order()

  // Since the playhead landed, the speaker has kept each note once, in the score's order.
  claim result.kept.is_score_of(band, performance.player.course, performance.player.booked)

  _ = performance.set_band(band)
  var cues = List<Cue>(), starts = List<Int>()
  var kept = Kept { earlier: [], latest: [], landed_at: performance.player.now }
  for move in moves {
    // This is the heart of the proof: no move puts the speaker at odds with the performance.
    invariant kept.agrees_with(performance)
    invariant identical(performance.band, band)
    invariant was_played(Speaker.play.calls, band, cues, starts)

    if move is :step(elapsed) {
      booking = kept.step(edit performance, elapsed)
      cues.extend(booking.cues)
      starts.extend(booking.starts)
    } else {
      kept.press(edit performance, move)
    }
  }

  Rehearsal { whole: Booking { cues, starts }, kept }
}

fn Kept.step(edit self, edit performance: Performance, elapsed: Int) -> Booking {
  proved require @agrees_with(performance)
  claim @agrees_with(performance) and identical(performance.band, old performance.band)
  claim was_played(Speaker.play.calls, performance.band, result.cues, result.starts)

  booking = performance.step(elapsed)
  spec schedule = performance.schedule
  prove @earlier.all(note => note.start <= schedule.origin_start)
  prove every cue in booking.cues { cue.time > old performance.player.booked }
  for at, cue in booking.cues {
    invariant identical(self, Kept { ..old self, latest: @latest })
    invariant @is_in_order() and are_in_score_order(@latest)
    invariant @latest.all(note => schedule.has_note(note.cue.time, note.start))
    invariant at == booking.cues.size or every note in @latest {
      note.start <= booking.starts[at] and note.cue.time <= booking.cues[at].time
    }

    invariant every other: Cue {
      times_given(@latest, other)
        == times_given(old @latest, other) + booking.cues[..at].count_of(other)
    }

    @latest.push(Given { cue, start: booking.starts[at] })
  }

  booking
}

fn Kept.press(edit self, edit performance: Performance, move: Move) {
  proved require @agrees_with(performance)
  claim @agrees_with(performance) and identical(performance.band, old performance.band)
  claim Speaker.play.calls.size == 0

  moment = match move {
    :set_speed(speed) => performance.set_speed(speed)
    :jump(time) => performance.jump(time)
    else => performance.pause()
  }

  // This is what the speaker has just done.
  @earlier.retain(note => note.start <= moment)
  @latest.retain(note => note.start <= moment)
  if move is :jump(time) {
    @earlier.append(replace(edit @latest, []))
    @landed_at = time
  }
}

spec fn times_given(notes: [Given], cue: Cue) -> Int { notes.count(note => note.cue == cue) }

spec fn Kept.is_in_order(self) -> Bool {
  are_sorted(@earlier)
    and are_sorted(@latest)
    and every first in @earlier { @latest.all(note => first.start <= note.start) }
}

spec fn are_sorted(notes: [Given]) -> Bool {
  every later in 0..notes.size {
    every first in 0..later { notes[first].start <= notes[later].start }
  }
}

spec fn Kept.is_score_of(self, band: Band, course: Course, to: Int) -> Bool {
  is_complete = every cue: Cue {
    times_given(@latest, cue) == Int(band.has_cue(course, cue) and @landed_at < cue.time <= to)
  }

  is_complete and are_in_score_order(@latest)
}

spec fn are_in_score_order(notes: [Given]) -> Bool {
  every later in 0..notes.size {
    every first in 0..later { notes[first].cue.time <= notes[later].cue.time }
  }
}

spec fn Kept.agrees_with(self, performance: Performance) -> Bool {
  schedule = performance.schedule
  @is_in_order()
    and @is_score_of(performance.band, performance.player.course, performance.player.booked)
    and @landed_at <= schedule.origin_time
    and @earlier.all(note => note.start <= schedule.origin_start)
    and @latest.all(note => schedule.has_note(note.cue.time, note.start))
}
