import ./system { Hue, Planet }

test "a ready-made piece isn't set aside, from any home" (preset: Preset, home: Hue) {
  var shelf = Shelf(), piece = preset.piece()
  piece.system.move_home(home)
  shelf.set_aside(piece)
  expect shelf.pieces.is_empty()
}

test "any other change makes it one's own, which is set aside once" {
  var shelf = Shelf(), piece = Preset.duet.piece()
  match each(0..4) {
    0 => piece.ring.unpin(28)
    1 => piece.scale = :frost
    2 => piece.system.add_planet(0.0)
    else => piece.system.put(Planet { ..piece.system.home(), instrument: :bass })
  }

  shelf.set_aside(piece)
  shelf.set_aside(piece)
  expect shelf.pieces == [piece]
}
