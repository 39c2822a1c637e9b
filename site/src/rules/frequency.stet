// A frequency is a whole number of hertz, so comparing two of them never rounds either.

// Anything from 1 MHz to 9,999 MHz. A number outside that was written in some other unit.
pub type Frequency = Int where 1_000_000 <= it < 10_000_000_000

const hertz_per_megahertz = 1_000_000

// Reads megahertz, as in "154.28" or "154.2800 MHz". A fraction of a hertz is refused.
pub fn read(text: Str) -> Frequency? {
  claim if result is some(hertz) { spells(number_in(text), hertz) }
  claim never panics

  read_number(number_in(text))
}

// Form ICS 205 puts an N or a W after each frequency for its bandwidth, which is passed over.
fn number_in(text: Str) -> Text {
  claim if is_bare(text) { result == text }

  lower = text.trim().lower_ascii()
  without_bandwidth = (lower.strip_suffix("n") else lower.strip_suffix("w") else lower).trim()
  (without_bandwidth.strip_suffix("mhz") else without_bandwidth).trim()
}

fn read_number(number: Str) -> Frequency? {
  claim every hertz: Frequency { (result == hertz) == spells(number, hertz) }

  (whole, rest) = number.cut('.')
  fraction = rest else ""
  megahertz = try whole.bytes.parse_digits(10)
  places = min(fraction.size, 6)
  if megahertz > 9999 or fraction.bytes[places..].any(digit => digit != '0') { return none }

  count = if places == 0 { 0 } else { try fraction.bytes[..places].parse_digits(10) }
  Frequency.of(megahertz * hertz_per_megahertz + count * hertz_in_last_of(places))
}

table hertz_in_last_of(places: Int) -> Int {
  1    => 100_000
  2    => 10_000
  3    => 1000
  4    => 100
  5    => 10
  else => 1
}

// `number` is these hertz in megahertz, with nothing rounded away.
spec fn spells(number: [u8], hertz: Int) -> Bool {
  (whole, rest) = number.cut('.')
  fraction = rest else []
  places = min(fraction.size, 6)
  whole.size > 0
    and are_digits(whole)
    and are_digits(fraction[..places])
    and (every digit in fraction[places..] { digit == '0' })
    and hertz
      == value_of_digits(whole, 10) * 1_000_000
        + value_of_digits(fraction[..places], 10) * 10.power(6 - places)
}

spec fn are_digits(text: [u8]) -> Bool {
  every byte in text { '0' <= byte <= '9' }
}

// It has nothing but digits and points.
pub spec fn is_bare(text: [u8]) -> Bool {
  every byte in text { '0' <= byte <= '9' or byte == '.' }
}

// Writes megahertz to the customary four places, or to more if that would hide a digit.
pub fn show(frequency: Frequency) -> Text {
  claim is_bare(result) and spells(result, frequency)

  (whole, hertz) = (frequency / hertz_per_megahertz, frequency % hertz_per_megahertz)
  if hertz % 100 == 0 { return with_point(whole, hertz / 100, places: 4) }
  if hertz % 10 == 0 { return with_point(whole, hertz / 10, places: 5) }
  with_point(whole, hertz, places: 6)
}

fn with_point(whole: Size, count: Size, places: Size) -> Text {
  require 4 <= places <= 6 and count * hertz_in_last_of(places) < hertz_per_megahertz
  claim is_bare(result) and spells(result, whole * 1_000_000 + count * hertz_in_last_of(places))

  proof number_reads_back(whole, 0)
  proof number_reads_back(count, places)
  text = "{whole}.{count.zero_pad(places)}"
  prove zero_padded(count, places).size == places
  prove text.bytes.cut('.') == (decimal(whole), some(zero_padded(count, places)))
  text
}

// What's printed reads back as the same frequency, to the hertz.
pub proof fn reads_back(frequency: Frequency) { claim read(show(frequency)) == frequency }

// How far apart two frequencies are, as in "2.5 kHz" or "13.935 MHz".
pub fn show_gap(a: Frequency, b: Frequency) -> Text {
  gap = (a - b).abs()
  if gap < hertz_per_megahertz {
    return "{gap / 1000}.{decimals(gap % 1000, places: 3, at_least: 1)} kHz"
  }

  "{gap / hertz_per_megahertz}.{decimals(gap % hertz_per_megahertz, places: 6, at_least: 1)} MHz"
}

fn decimals(fraction: Int, places: Size, at_least: Size) -> Text {
  var digits = fraction.zero_pad(places)
  while digits.size > at_least and digits.ends_with("0") { digits.truncate(digits.size - 1) }

  digits
}
