// A frequency is a whole number of hertz, so comparing two of them never rounds either.

// Anything from 1 MHz to 9,999 MHz. A number outside that was written in some other unit.
pub type Frequency = Int where 1_000_000 <= it < 10_000_000_000

const hertz_per_megahertz = 1_000_000

type Megahertz = Decimal(6)

// Reads megahertz, as in "154.28" or "154.2800 MHz". Form ICS 205 puts an N or a W after each
// frequency for its bandwidth, which is passed over. A fraction of a hertz is refused.
pub fn read(text: Str) -> Frequency? {
  lower = text.trim().lower_ascii()
  without_bandwidth = (lower.strip_suffix("n") else lower.strip_suffix("w") else lower).trim()
  digits = (without_bandwidth.strip_suffix("mhz") else without_bandwidth).trim()
  Frequency.of((try Megahertz.read(digits)).units)
}

// Writes megahertz to the customary four places, or to more if that would hide a digit.
pub fn show(frequency: Frequency) -> Text {
  whole = frequency / hertz_per_megahertz
  "{whole}.{decimals(frequency % hertz_per_megahertz, places: 6, at_least: 4)}"
}

// How far apart two frequencies are, as in "2.5 kHz" or "13.935 MHz".
pub fn show_gap(a: Frequency, b: Frequency) -> Text {
  gap = (a - b).abs()
  if gap < hertz_per_megahertz {
    return "{gap / 1000}.{decimals(gap % 1000, places: 3, at_least: 1)} kHz"
  }

  "{gap / hertz_per_megahertz}.{decimals(gap % hertz_per_megahertz, places: 6, at_least: 1)} MHz"
}

fn decimals(fraction: Int, places: Size, at_least: Size) -> Text {
  var digits = fraction.zero_pad(places)
  while digits.size > at_least and digits.ends_with("0") { digits.truncate(digits.size - 1) }

  digits
}
