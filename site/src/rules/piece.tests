import ./presets { Preset }

test "a piece comes back from its code" {
  for preset in Preset.all {
    expect piece_from_code(preset.piece().code()) == preset.piece()
  }
}

test "a code that breaks a rule is refused" {
  (good, bad) = each(
    (`"radius":152`, `"radius":101`),
    (`"radius":152`, `"radius":9000`),
    (`"home_hue":"tide"`, `"home_hue":"rose"`),
    (`"hue":"ember"`, `"hue":"tide"`),
    ("[null,", "["),
    ("[null,", "[10,"),
  )
  text = json.encode(Preset.duet.piece())
  expect piece_from_code(codec.base64_url(text.replace(good, bad))) is none
}

test "a code keeps its passage, and is refused if that's a bad one" {
  piece = Piece { ..Preset.duet.piece(), passage: Passage { from: -2, to: 185 } }
  expect piece_from_code(piece.code()) == piece
  for bad in [
    `"from":60,"to":69`, `"from":144,"to":60`, `"from":0,"to":3651`, `"from":60.5,"to":144`,
    `"from":999995,"to":1000005`, `"from":60`, `"from":-9223372036854775808,"to":1`,
  ] {
    text = json.encode(piece).replace(`"from":-2,"to":185`, bad)
    expect piece_from_code(codec.base64_url(text)) is none
  }
}

test "a code keeps the Sun's glare, which no ready-made piece has" (preset: Preset) {
  piece = Piece { ..preset.piece(), has_glare: true }
  expect piece_from_code(piece.code()) == piece and not preset.piece().has_glare
}

// This is written out, so that a link which someone has kept goes on opening.
test "a link that was made by hand opens as its piece" {
  text = `{"system":{"planets":[`
    + `["tide",{"hue":"tide","name":"Terre","orbit":{"radius":30,"phase":0},"instrument":"harp"}],`
    + `["rose",{"hue":"rose","name":"木星","orbit":{"radius":550,"phase":359999999},`
    + `"instrument":"bass","is_muted":true}]],"home_hue":"rose"},`
    + `"ring":{"pitches":[0,`
    + "null,".repeat(118)
    + `9]},"scale":"frost"}`
  piece = piece_from_code(codec.base64_url(text)) else panic("it wasn't read")
  expect piece.system.voices().map(voice => voice.planet.name) == ["Terre"]
  expect piece.system.home().is_muted and piece.scale == :frost and piece.passage is none
  expect not piece.has_glare
  expect piece.ring.notes().map(note => (note.slot, note.pitch)) == [(0, 0), (119, 9)]
}
