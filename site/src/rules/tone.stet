// Access tones, which a transmitter sends under the voice and a receiver may require.
import json { Json }

// A CTCSS tone's pitch in tenths of a hertz. The standard ones run from 67.0 Hz to 254.1 Hz.
pub type Pitch = Int where 600 <= it <= 2600

// A DCS code, which is written as three octal digits.
pub type Code = Int where 0 <= it < 512

pub type Tone = off | ctcss(Pitch) | dcs(Code) | inverted_dcs(Code)
pub Tone is Json

const standard_pitches: List<Pitch> = [
  670, 693, 719, 744, 770, 797, 825, 854, 885, 915, 948, 974, 1000, 1035, 1072, 1109, 1148, 1188,
  1230, 1273, 1318, 1365, 1413, 1462, 1500, 1514, 1567, 1598, 1622, 1655, 1679, 1713, 1738, 1773,
  1799, 1835, 1862, 1899, 1928, 1966, 1995, 2035, 2065, 2107, 2181, 2257, 2291, 2336, 2418, 2503,
  2541,
]

// Only these can be entered, but a job that was saved earlier may hold any pitch.
pub fn Tone.is_standard(self) -> Bool {
  if self is :ctcss(pitch) { standard_pitches.has(pitch) } else { true }
}

type Hertz = Decimal(1)

const words_for_off: List<Text> = ["", "none", "csq", "carrier", "off", "n/a", "-", "0", "0.0"]

// A spreadsheet drops the ".0" from these. Any other bare number might be a DCS code.
const whole_pitches: List<Text> = ["67", "77", "100", "123", "150"]

// Reads "110.9", "PL 110.9", "D023", "D023I", or a word for no tone. Returns none for anything
// else.
pub fn read(text: Str) -> Tone? { read_word(word_in(text)) }

fn word_in(text: Str) -> Text {
  claim if not text.has(' ') { result == text.lower_ascii() }

  text.lower_ascii().replace(" ", "")
}

fn read_word(word: Str) -> Tone? {
  if words_for_off.has(word) { return Tone.off }

  code = word.strip_prefix("dcs")
    else word.strip_prefix("dpl")
    else word.strip_prefix("d")
    else return read_pitch(word)
  if code.strip_suffix("i") is some(digits) { return Tone.inverted_dcs(try read_code(digits)) }
  Tone.dcs(try read_code(code.strip_suffix("n") else code))
}

fn read_pitch(word: Str) -> Tone? {
  unlabeled = word.strip_prefix("pl") else word
  digits = unlabeled.strip_suffix("hz") else unlabeled
  if not digits.contains(".") and not whole_pitches.has(digits) { return none }
  Tone.ctcss(try Pitch.of((try Hertz.read(digits)).units))
}

fn read_code(digits: Str) -> Code? { Code.of(try digits.parse_digits(8)) }

pub fn Tone.show(self) -> Text {
  claim result.size <= 5
  claim match self {
    :off => result == "none"
    :ctcss(pitch) => result == fixed_point_text(pitch, 1)
    :dcs(code) => spells(result, code, 'N')
    :inverted_dcs(code) => spells(result, code, 'I')
  }

  match self {
    :off => "none"
    :ctcss(pitch) => "{pitch / 10}.{pitch % 10}"
    :dcs(code) => "D{octal(code)}N"
    :inverted_dcs(code) => "D{octal(code)}I"
  }
}

spec fn spells(text: [u8], code: Int, polarity: u8) -> Bool {
  text.size == 5 and text[0] == 'D' and is_octal(text[1..4], code) and text[4] == polarity
}

spec fn is_octal(digits: [u8], code: Int) -> Bool {
  digits.size == 3
    and (every digit in digits { '0' <= digit <= '7' })
    and code == (digits[0] - '0') * 64 + (digits[1] - '0') * 8 + (digits[2] - '0')
}

// What's printed reads back as the same tone.
pub proof fn reads_back(tone: Tone) {
  claim read(tone.show()) == tone

  match tone {
    :off => {}
    :ctcss(pitch) => pitch_reads_back(tone.show(), pitch)
    :dcs(code) => code_reads_back(tone.show(), code, 'N')
    :inverted_dcs(code) => code_reads_back(tone.show(), code, 'I')
  }
}

proof fn pitch_reads_back(text: Str, pitch: Pitch) {
  require text == fixed_point_text(pitch, 1)
  claim read(text) == Tone.ctcss(pitch)

  prove text.size >= 4
  prove every byte in text.bytes { '0' <= byte <= '9' or byte == '.' }
}

proof fn code_reads_back(text: Str, code: Code, polarity: u8) {
  require polarity is 'N' | 'I' and spells(text, code, polarity)
  claim read(text) == if polarity == 'N' { Tone.dcs(code) } else { Tone.inverted_dcs(code) }

  word = word_in(text)
  prove word.bytes[1..4].parse_digits(8) == code
}

// The tone as a sentence names it: "no tone" or "tone 110.9".
pub fn Tone.phrase(self) -> Text {
  if self == :off { "no tone" } else { "tone {@show()}" }
}

fn octal(code: Code) -> Text {
  claim is_octal(result, code)

  "{code / 64}{code / 8 % 8}{code % 8}"
}
