import ./presets { Preset }

test "a piece comes back from its code" {
  for preset in Preset.all {
    expect piece_from_code(preset.piece().code()) == preset.piece()
  }
}

test "a code that breaks a rule is refused" {
  (good, bad) = each(
    (`"radius":152`, `"radius":101`),
    (`"radius":152`, `"radius":9000`),
    (`"home_hue":"tide"`, `"home_hue":"rose"`),
    (`"hue":"ember"`, `"hue":"tide"`),
    ("[null,", "["),
    ("[null,", "[10,"),
  )
  text = json.encode(Preset.duet.piece())
  expect piece_from_code(codec.base64_url(text.replace(good, bad))) is none
}
