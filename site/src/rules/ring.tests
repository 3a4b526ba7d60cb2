test "a tune wraps round the ring, and its rests are left empty" {
  var ring = Ring()
  ring.pin_tune(-2, "09.4")
  expect ring.notes().map(note => (note.slot, note.pitch)) == [(1, 4), (118, 0), (119, 9)]
  expect ring.pitch_at(241) == 4
}

test "a note can move to an empty slot, but not onto another" {
  var ring = Ring()
  ring.pin_tune(0, "12")
  expect not ring.move(0, Note { slot: 1, pitch: 5 })
  expect ring.move(0, Note { slot: 2, pitch: 5 })
  expect ring.notes() == [Note { slot: 1, pitch: 2 }, Note { slot: 2, pitch: 5 }]
}

test "a stroke takes the short way round" {
  stroke = notes_toward(Note { slot: 1, pitch: 0 }, Note { slot: 118, pitch: 6 })
  expect stroke.map(note => (note.slot, note.pitch)) == [(0, 2), (119, 4), (118, 6)]
}
