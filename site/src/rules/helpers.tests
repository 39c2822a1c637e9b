import ./air { Receiver, Signal, Tuning }
import ./listing
import ./radio { Radio }
import ./scene { Scene }
import ./tone { Tone }

// A generated pitch is seldom a standard one, so this moves it to the next that is.
pub fn standard_tone(drawn: Tone) -> Tone {
  :ctcss(lowest) = drawn else return drawn
  for pitch in lowest..2541 {
    if Tone.ctcss(pitch).is_standard() { return :ctcss(pitch) }
  }

  :ctcss(2541)
}

pub fn with_standard_tones(drawn: Tuning) -> Tuning {
  Tuning {
    rx: Receiver { ..drawn.rx, tone: standard_tone(drawn.rx.tone) },
    tx: drawn.tx.map(sent => Signal { ..sent, tone: standard_tone(sent.tone) }),
  }
}

// A radio as it arrived, and a host's list whose repeaters are all on the air.
pub fn set_up(visitors: Str, host: Str, slot_count: Size) -> (Radio, Scene) {
  hosts = listing.read(host)
  loaded = radio.load(listing.read(visitors).channels, slot_count) else panic("the list fits")
  (loaded, Scene { hosts: hosts.channels, on_air: hosts.repeaters, known: hosts.repeaters })
}
