import ./air { Receiver, Signal, Tuning }
import ./tone { Tone }

// A generated pitch is seldom a standard one, so this moves it to the next that is.
pub fn standard_tone(drawn: Tone) -> Tone {
  :ctcss(lowest) = drawn else return drawn
  for pitch in lowest..2541 {
    if Tone.ctcss(pitch).is_standard() { return :ctcss(pitch) }
  }

  :ctcss(2541)
}

pub fn with_standard_tones(drawn: Tuning) -> Tuning {
  Tuning {
    rx: Receiver { ..drawn.rx, tone: standard_tone(drawn.rx.tone) },
    tx: drawn.tx.map(sent => Signal { ..sent, tone: standard_tone(sent.tone) }),
  }
}
