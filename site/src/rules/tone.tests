test "the usual ways to write a tone are understood" {
  expect read(each("", " ", "CSQ", "None", "0.0", "-")) == Tone.off
  expect read(each("110.9", "110.9 Hz", "PL 110.9", "110.90")) == Tone.ctcss(1109)
  expect read("100") == Tone.ctcss(1000)
  expect read(each("D023", "d023n", "DCS 023", "DPL 23")) == Tone.dcs(19)
  expect read("D023I") == Tone.inverted_dcs(19)
}

test "a tone that's mistyped, ambiguous or digital is refused, and isn't taken for no tone" {
  expect read(each("1109", "110.95", "11.9", "131", "023", "D089", "D1000", "D", "$293")) is none
}

test "a tone reads back as it's shown" (tone: Tone) { expect read(tone.show()) == tone }
