test "a frequency is the same however it's written" {
  expect read(each("154.28", "154.2800", " 154.28 MHz", "154.2800 N", "154.28W")) == 154_280_000
}

test "frequencies that differ by one hertz stay different" {
  expect read("154.280001") == 154_280_001
  expect show(154_280_001) == "154.280001"
}

test "what isn't an exact number of megahertz is refused, and never rounded" {
  expect read(each("", "abc", "154.2800001", "154,28", "-154.28", "154280", "0", "1.5.4")) is none
}

test "zeros at either end change nothing" {
  expect read(each("154", "154.", "0154.0", "154.000000000")) == 154_000_000
  expect read("1") == 1_000_000 and read("9999.999999") == 9_999_999_999
}

test "an offset or a number with an exponent isn't taken for a frequency" {
  expect read(each("+5", "+154.28", "1.5428e2", "154.+28", "10000", "0.999999")) is none
}

test "a frequency reads back as it's shown" (frequency: Frequency) {
  expect read(show(frequency)) == frequency
}

expect show(168_050_000) == "168.0500"
expect show(769_243_750) == "769.24375"
expect show_gap(166_610_000, 166_612_500) == "2.5 kHz"
expect show_gap(168_200_000, 154_265_000) == "13.935 MHz"
