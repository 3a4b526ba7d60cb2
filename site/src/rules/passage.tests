import ./orbit { Orbit, max_radius, min_radius }
import ./pass { pass_at }
import ./track { track_from }

test "whole days are taken, up to each limit" {
  (from, to, first, last) = each(
    ("60", "70", 60, 70),
    ("0", "3,650", 0, 3650),
    ("−20", "20", -20, 20),
    (" -20 ", "+20", -20, 20),
    ("-1000000", "−999,990", -1_000_000, -999_990),
    ("999990", "1,000,000", 999_990, 1_000_000),
  )
  expect read_passage(from, to) == Passage { from: first, to: last }
}

test "anything else is refused, for its own reason" {
  expect read_passage("60", "69") fails Refusal.too_short
  expect read_passage("144", "60") fails Refusal.too_short
  expect read_passage("0", "3,651") fails Refusal.too_long
  expect read_passage("999,995", "1,000,005") fails Refusal.too_far(:to)
  expect read_passage("-1000001", "-999990") fails Refusal.too_far(:from)
  expect read_passage("9".repeat(30), "60") fails Refusal.too_far(:from)
  expect read_passage("60", "") fails Refusal.not_whole(:to)
  for from in ["60.5", "6,5", "60,", ",600", "-", "--6", "6e1", "6 0", "sixty"] {
    expect read_passage(from, "144") fails Refusal.not_whole(:from)
  }
}

test "the pass of any two planets is neither too short nor too long to repeat" {
  for inner in min_radius..=max_radius by 5 {
    for outer in (inner * 115).ceil_div(100)..=max_radius {
      track = track_from(Orbit { radius: inner, phase: 0 }, Orbit { radius: outer, phase: 0 })
        else panic("they're well apart")
      pass = pass_at(track, 0)
      expect passage_around(pass.enters, pass.leaves).holds_playhead(pass.enters)
    }
  }
}
