fn peak(wave: [F32]) -> F64 { wave.map(sample => F64(sample).abs()).max() else 0.0 }

test "every sound can be heard, and neither clips nor clicks" {
  for instrument in Instrument.all {
    for heading in Heading.all {
      for haste in [1, 2, 4, 8, 16, 32, 64, 128] {
        wave = Sound { instrument, heading, haste }.wave()
        expect 0.2 < peak(wave) <= 1.0
        expect wave[0] == 0.0 and peak(wave[wave.size - 10..]) < 0.001
      }
    }
  }
}

test "the bell is in tune" {
  wave = Sound { instrument: :bell, heading: :forward }.wave()
  var rises = 0
  for i in sample_rate..2 * sample_rate {
    if wave[i - 1] < 0.0 <= wave[i] { rises += 1 }
  }

  expect rises == 587
}

test "a backward note starts much more gently than a forward one" {
  for instrument in Instrument.all {
    forward = Sound { instrument, heading: :forward }.wave()
    backward = Sound { instrument, heading: :backward }.wave()
    expect 3.0 * peak(backward[..800]) < peak(forward[..800])
  }
}
