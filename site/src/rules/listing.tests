import random
import ./air { Receiver, Signal, Tuning }
import ./channel { Channel, settings_of }
import ./helpers { standard_tone, with_standard_tones }
import ./tone { Tone }

fn summary(text: Str) -> List<Text> {
  listing = read(text)
  expect listing.problems == []
  listing.channels.map(listed => {
    it = settings_of(listed.channel.tuning)
    lock = if listed.channel.is_locked { " locked" } else { "" }
    "{listed.number} {listed.channel.name} {it.rx}/{it.rx_tone} {it.tx}/{it.tx_tone}{lock}"
  })
}

fn reasons(text: Str) -> List<Text> {
  read(text).problems.map(problem => "{problem.line}: {problem.reason}")
}

test "a list with no headings is read in the usual order" {
  expect summary("CMD, 170.975, , 168.7, 110.9\n\nWX, 162.55\nGUARD, 168.625, , 168.625, , locked")
    == [
      "1 CMD 170.9750/none 168.7000/110.9",
      "2 WX 162.5500/none none/none",
      "3 GUARD 168.6250/none 168.6250/none locked",
    ]
}

test "headings can put TX before RX, and slots can be left empty" {
  text = "Slot;Name;TXFreq;TX tone;RX;RX PL;Locked\n2;CMD;168.7;110.9;170.975;D023;\n3\n16;SOS;155.34;;155.34;;x"
  expect summary(text)
    == ["2 CMD 170.9750/D023N 168.7000/110.9", "16 SOS 155.3400/none 155.3400/none locked"]
}

test "form ICS 205 can be pasted from a spreadsheet" {
  headings = "Zone Grp.\tCh #\tFunction\tChannel Name/Trunked Radio System Talkgroup\tAssignment\t"
    + "\"RX Freq\nN or W\"\tRX Tone/NAC\tTX Freq N or W\tTX Tone/NAC\tMode (A, D, or M)\tTX power"
  text =
    "{headings}\r\n1\t4\tTactical\tTAC 1\tDiv A, B\t168.0500 N\tCSQ\t168.0500 N\t123\tA\tHigh\r\n"
  expect summary(text) == ["4 TAC 1 168.0500/none 168.0500/123.0"]
  expect read(text).channels[0].channel.purpose == "Tactical · Div A, B"
  expect read(text).ignored_headings == ["TX power"] and read(text).zones == ["1"]
}

test "a repeater listens on its RX, sends on its TX, and takes no slot" {
  text = "Peak, 168.7, 110.9, 170.975, , repeater\nCMD, 170.975, , 168.7, 110.9, , Peak repeater"
  expect summary(text) == ["1 CMD 170.9750/none 168.7000/110.9"]
  expect read(text).repeaters == [
    Repeater {
      name: "Peak",
      input: Receiver { frequency: 168_700_000, tone: :ctcss(1109) },
      output: Signal { frequency: 170_975_000 },
    },
  ]
}

test "each bad line is reported by its number, and the others are still read" {
  text = """
    A, 168.O5, , 168.05
    B, 168.05, 1109, 168.05

    C, 168.05, , 168.05, , lokced
    D, 168.05, , , , repeater
    , 168.05
    E, 168.05, , 168.05, , , Div A, Div B
    F
    G, 168.05, , 168.05
    """
  expect reasons(text) == [
    "1: RX “168.O5” isn't a frequency in MHz, such as 168.0500.",
    "2: RX tone “1109” isn't a tone such as 110.9 or D023.",
    "4: “lokced” isn't a kind. Write “locked” or “repeater”, or leave a blank.",
    "5: A repeater needs a TX frequency.",
    "6: This line needs a name.",
    "7: This line has more cells than there are columns.",
    "8: The RX frequency is missing.",
  ]
  expect read(text).channels.map(listed => listed.channel.name) == ["G"]
}

test "headings that could hide a tone or a frequency are refused" {
  row = "\nA,168.05,168.05,110.9"
  expect reasons("Name,RX,TX,Tone{row}")
    == ["1: Call the “Tone” column “RX tone” or “TX tone”, or remove it."]
  expect reasons("Name,RX,Offset,Use{row}")
    == ["1: The headings need to include “Name”, “RX” and “TX”."]
  expect reasons("Name,RX,TX,TX MHz{row}")
    == ["1: The “TX MHz” column repeats an earlier one. Keep one of them."]
}

const rename = "might be a tone, a slot or a lock. "
  + "Call that column “RX tone”, “TX tone”, “Slot” or “Kind”, or else “Unused”."

test "tones under “RX CTC” and slots under “Slot number” are used" {
  expect summary("Name,RX,RX CTC,TX,TX CTC\nTAC 1,168.05,110.9,168.05,110.9")
    == ["1 TAC 1 168.0500/110.9 168.0500/110.9"]
  expect summary(
    "Slot number,Name,RX,RX tone,TX,TX tone,Kind\n1,CREW,163.7125,,163.7125\n"
      + "3,GUARD,168.625,,168.625,110.9,locked"
  ) == ["1 CREW 163.7125/none 163.7125/none", "3 GUARD 168.6250/none 168.6250/110.9 locked"]
}

test "a tone with no heading, and a lock under “Type”, are refused" {
  expect reasons("Name,RX,,TX,\nTAC 1,168.05,110.9,168.05,110.9")
    == ["2: “110.9” in column 3 {rename}"]
  expect reasons("Name,RX,RX tone,TX,TX tone,Type\nGUARD,168.625,,168.625,,locked")
    == ["2: “locked” in the “Type” column {rename}"]
}

test "whatever is under a heading that isn't known is refused" {
  heading = each("Location", "RX SQ", "Protected", "TX inhibit", "Zone/Channel", "Scan lock", "№")
  cell = each("3", "110.9", "x", "Do not change", "Digital")
  text = "Name,RX,TX,{heading}\nA,155,155,{cell}\nB,156,156,"
  expect reasons(text) == ["2: “{cell}” in the “{heading}” column {rename}"]
  expect read(text).channels.map(listed => listed.channel.name) == ["B"]
}

test "a column that's empty, or about something else, is passed over and named" {
  text = "Zone #,Name,RX,TX,TX Power (W),Bandwidth,Scan,Unused,Unused,Site,\n"
    + "2,A,155,155,100,12.5,Yes,7,x,,"
  expect summary(text) == ["1 A 155.0000/none 155.0000/none"]
  expect read(text).ignored_headings
    == ["TX Power (W)", "Bandwidth", "Scan", "Unused", "Unused", "Site"]
}

test "a shared or impossible slot, a digital mode and an open quote are refused" {
  expect reasons(
    "#,Name,RX,TX,Mode\n1,A,155,155\n1,B,156,156\n0,C,157,157\n4,D,158,158,P25\n5,\"E,159"
  )
    == [
      "3: Number 1 already belongs to A.",
      "4: “0” isn't a slot number.",
      "5: Only analog FM can be traced, and this mode is “P25”.",
      "6: Check the quotation marks from here on.",
    ]
}

test "a channel that's named like a heading is still a channel" {
  expect summary("RX, 162.55\nRX 2, 162.4")
    == ["1 RX 162.5500/none none/none", "2 RX 2 162.4000/none none/none"]
}

test "a programming tool's own headings don't hide a tone or a digital mode" {
  headings = "Channel,Name,Rx Freq,Rx Decode,Rx Mode,Tx Freq,Tx Encode,Tx Mode"
  expect summary("{headings}\n7,A,155,100.0,Analog,155,123.0,Analog")
    == ["7 A 155.0000/100.0 155.0000/123.0"]
  expect reasons("{headings}\n7,A,155,,Analog,155,,Digital")
    == ["2: Only analog FM can be traced, and this mode is “Digital”."]
}

test "a stray tab doesn't change how a list is split" {
  expect summary("A, 155, , 155\nB,\t156, , 156").size == 2
}

test "any text can be pasted" (text: Text) {
  expect read(text).channels.all(listed => listed.number >= 1)
}

test "a tone or a lock that has slipped into a column of notes is refused" {
  cell = each("110.9", "67.0", "PL 100", "D023", "Locked")
  reason = "“{cell}” looks like a tone or a lock, but it's under"
  expect reasons("A,155,,155,,,{cell}") == ["1: {reason} “Use”. Move it, or reword it."]
  expect reasons("Name,RX,TX,Power\nA,155,155,{cell}")
    == ["2: {reason} “Power”. Move it, or reword it."]
}

test "an ordinary note isn't taken for a tone or a lock" {
  note = each("D1", "100", "none", "Emergency", "Locked gate")
  expect read("A,155,,155,,,{note}").channels.map(listed => listed.channel.purpose) == [note]
}

test "a TX tone isn't dropped for want of a TX frequency" {
  expect reasons("A,155,,{each("", "none")},110.9")
    == ["1: There's a TX tone but no TX frequency. Add the frequency, or clear the tone."]
}

test "a repeater's line can't hide a slot or a lock" {
  expect reasons("Slot,Name,RX,TX,Kind,Locked\n3,A,155,156,repeater\n,B,155,156,repeater,yes") == [
    "2: A repeater takes no slot. Clear its number, or its kind if it's a channel.",
    "3: A repeater can't be locked. Clear its lock, or its kind if it's a channel.",
  ]
}

test "a slot under “Channel” isn't taken for a name" {
  expect reasons("Channel,RX,TX,Kind\nCREW,163.7125,163.7125\n3,168.625,168.625,locked")
    == ["3: “3” might be a name or a slot. Call its column “Name” or “Slot”."]
  expect summary("Name,RX,TX\n16,156.8,156.8") == ["1 16 156.8000/none 156.8000/none"]
  expect summary("Slot,Channel,RX,TX\n2,16,156.8,156.8") == ["2 16 156.8000/none 156.8000/none"]
}

test "a channel with no number goes after an empty slot, and not in it" {
  expect summary("Slot,Name,RX,TX\n1,A,155\n2\n,B,156")
    == ["1 A 155.0000/none none/none", "3 B 156.0000/none none/none"]
}

test "two ditto marks can't swallow the locked channel between them" {
  text = "A,155,,155,,,\"\nGUARD,168.625,,168.625,,locked,\"\nB,156"
  expect reasons(text.replace(",", each(",", ";", "\t")))
    == ["1: A quotation mark here runs on into the lines below. Close it, or remove it."]
  expect summary("A,155,,155,,,\"Div A\nDiv B, C\"") == ["1 A 155.0000/none 155.0000/none"]
}

// The columns of a made-up list, each with its proper heading.
table Field | heading: Str {
  slot      | "Slot"
  name      | "Name"
  rx        | "RX"
  rx_tone   | "RX tone"
  tx        | "TX"
  tx_tone   | "TX tone"
  lock      | "Kind"
}

fn cell_for(field: Field, listed: Listed) -> Text {
  it = settings_of(listed.channel.tuning)
  match field {
    :slot => "{listed.number}"
    :name => listed.channel.name
    :rx => it.rx
    :rx_tone => it.rx_tone
    :tx => it.tx
    :tx_tone => it.tx_tone
    :lock => if listed.channel.is_locked { "locked" } else { "" }
  }
}

type Sketches = List<(Tuning, Bool)> where 1 <= it.size <= 4

test "whatever one column is called, the list is read exactly or is refused" (
  sketches: Sketches,
  renamed: Field,
  seed: u32,
) {
  channels = List.filled_by(sketches.size, at => {
    (drawn, is_locked) = sketches[at]
    tuning = with_standard_tones(drawn)
    Listed { number: 9 - at * 2, channel: Channel { name: "TAC {at}", tuning, is_locked } }
  })

  var fields = List.filled_by(Field.all.size, at => Field.all[at]), rng = random.new(Int(seed))
  rng.shuffle(edit fields)
  body = channels.map(listed => fields.map(field => cell_for(field, listed)).join(",")).join("\n")
  expect read("{fields.map(field => "{field.heading}").join(",")}\n{body}") == Listing { channels }

  // A slot can't be told from a zone or a note, so those headings are taken at their word.
  var headings: List<Text> = ["", "Type", "RX CTC 2", "Tone", "Location", "Locked", "Mode"]
  if renamed != :slot { headings += ["Use", "Power", "Unused"] }
  for heading in headings {
    top = fields.map(field => if field == renamed { heading } else { "{field.heading}" }).join(",")
    found = read("{top}\n{body}")
    expect found.problems != []
      or found.channels.map(it => (it.number, it.channel.tuning, it.channel.is_locked))
        == channels.map(it => (it.number, it.channel.tuning, it.channel.is_locked))
  }
}

test "each way to write a lock locks, and each way to leave it out doesn't" {
  (yes, no) = (each("yes", "Y", "x", "TRUE", "1", "locked"), each("", "no", "N", "FALSE", "0"))
  text = "Name,RX,TX,{each("Locked", "Lock", "Emergency")},Kind\nA,155,,{yes}\nB,155,,{no}\n"
    + "C,155,,{no},Locked\nD,155,,{no},EMERGENCY\nE,155,,{yes},channel\nF,155,,{no},Channel"
  expect read(text).channels.map(it => it.channel.is_locked)
    == [true, false, true, true, true, false]
}

test "a mark that might be a lock is refused" {
  expect reasons("Name,RX,TX,Locked\nA,155,,{each("✓", "on", "L")}")
    == ["2: Under “Locked”, write “yes” or leave a blank."]
}

test "each heading for the slot is understood" {
  heading = each("Slot", "Slot #", "Slot no.", "#", "Ch", "No.", "Number", "Channel #", "Ch No")
  expect summary("{heading},Name,RX,TX\n7,A,155") == ["7 A 155.0000/none none/none"]
}

test "only an analog mode is accepted, and only a word for no TX makes a channel listen" {
  expect summary(
    "Name,RX,TX,Mode\nA,155,{each("None", "-", "N/A", "RX only")},{each("A", "FM", "NFM", "N", "W")}"
  ) == ["1 A 155.0000/none none/none"]
  expect reasons("Name,RX,TX,Mode\nA,155,155,{each("D", "M", "AM", "DMR")}").size == 1
  expect reasons("A,155,,{each("same", "simplex", "0")}").size == 1
}

test "ditto marks under “Zone” don't hide the locked line between them" {
  text = """
    Zone,Name,RX,TX,Kind
    1,CREW,163.7125,163.7125,
    ",GUARD,168.625,168.625,locked
    ",TAC,168.05,168.05,
    """
  expect read(text).problems.map(problem => problem.line) == [3]
}

test "two ditto marks on one line don't hide the lock or the tones near them" {
  text = each(
    "Name,RX,TX,Function,Kind,Remarks\nGUARD,168.625,168.625,\",locked,\"",
    "Name,RX,TX,Function,RX tone,TX tone,Remarks\nA, 155, 155, \" , 110.9, 110.9, \"",
    "Name,RX,TX,Function,Assignment,Locked\nGUARD,168.625,168.625,\",\",x",
  )

  expect read(text).problems.map(problem => problem.line) == [2]
}

test "a quotation mark that's left open doesn't hide the rest of its own line" {
  text = "Zone,Name,RX,TX,Kind\n\"North,GUARD,168.625,168.625,locked\n\",TAC,168.05,168.05,"
  expect read(text).problems.map(problem => problem.line) == [2]
}

// Which of a line's three notes are ditto marks.
type Dittos = List<(Bool, Bool, Bool)> where 1 <= it.size <= 4

test "wherever ditto marks stand in for notes, the list is read exactly or is refused" (
  dittos: Dittos,
  drawn: Tuning,
  seed: u32,
) {
  tuning = with_standard_tones(drawn)
  channels = List.filled_by(dittos.size, at => {
    channel = Channel { name: "TAC {at}", tuning, is_locked: true }
    Listed { number: at + 1, channel, zone: "Div A" }
  })

  var lines: List<List<Text>> = [Field.all.map(it => "{it.heading}") + ["Zone", "Use", "Remarks"]]
  for at, listed in channels {
    (zone, purpose, remark) = dittos[at]
    notes = [zone, purpose, remark].map(is_ditto => if is_ditto { "\"" } else { "Div A" })
    lines.push(Field.all.map(field => cell_for(field, listed)) + notes.map(note => "{note}"))
  }

  // A list needn't have slots, and the other columns can be in any order.
  var order = List.filled_by(lines[0].size, at => at), rng = random.new(Int(seed))
  if rng.below(2) == 0 { _ = order.remove(Int(Field.slot)) }
  rng.shuffle(edit order)
  for separator in [",", ", ", ";", "\t", "|"] {
    for ending in ["\n", "\r\n"] {
      found = read(lines.map(cells => order.map(at => cells[at]).join(separator)).join(ending))
      is_exact = found.channels.map(it => Listed {
        ..it,
        channel: Channel { ..it.channel, purpose: "" },
      }) == channels

      expect is_exact or (found.problems != [] and dittos.any(it => it != (false, false, false)))
    }
  }
}

test "a TX frequency isn't taken for an RX tone when a comma is left out" {
  line = each(
    "TAC 2, 168.2000, 168.2000",
    "TAC 3, 168.6, 168.6",
    "TAC 4, 151.4000, 151.4000, 110.9",
    "TAC 5, 151.4, 151.4",
    "CMD, 170.9750, 168.7000, 110.9, 110.9",
  )

  expect read(line).problems.map(problem => problem.line) == [1]
}

test "a channel that only listens can still have any tone" {
  expect summary("A, 155, 156.7, none\nB, 155, 156.70,\nC, 155, PL 156.7\nD, 155, 110.9") == [
    "1 A 155.0000/156.7 none/none",
    "2 B 155.0000/156.7 none/none",
    "3 C 155.0000/156.7 none/none",
    "4 D 155.0000/110.9 none/none",
  ]
}

// A frequency in the VHF band, in steps of 100 kHz. Only these could also be written for a tone.
type RoundFrequency = Int where 1360 <= it <= 1740

test "a line that lacks a blank cell, or has one too many, is read exactly or is refused" (
  rx: RoundFrequency,
  tx: RoundFrequency,
  tones: (Tone, Tone),
  is_locked: Bool,
) {
  standard = (standard_tone(tones.0), standard_tone(tones.1))
  pairs = [tones, standard, (Tone.off, tones.1), (Tone.off, standard.1), (Tone.off, Tone.off)]
  for (rx_tone, tx_tone) in pairs {
    tuning = Tuning {
      rx: Receiver { frequency: rx * 100_000, tone: rx_tone },
      tx: Signal { frequency: tx * 100_000, tone: tx_tone },
    }

    listed = Listed { number: 1, channel: Channel { name: "TAC", tuning, is_locked } }
    cells = Field.all[1..].map(field => cell_for(field, listed).replace("none", ""))
    for at in 0..cells.size {
      var lines: List<Text> = [(cells[..at] + [""] + cells[at..]).join(",")]
      if cells[at] == "" { lines.push((cells[..at] + cells[at + 1..]).join(",")) }
      for line in lines {
        found = read(line)
        expect found.problems != [] or found.channels == [listed]
      }
    }
  }

  // Lists often have just these three columns, and a spreadsheet drops the zeros.
  expect read("TAC,{rx / 10}.{rx % 10},{tx / 10}.{tx % 10}").problems != []
}

const standard_tones = """
  67.0 69.3 71.9 74.4 77.0 79.7 82.5 85.4 88.5 91.5 94.8 97.4 100.0 103.5 107.2 110.9 114.8
  118.8 123.0 127.3 131.8 136.5 141.3 146.2 150.0 151.4 156.7 159.8 162.2 165.5 167.9 171.3
  173.8 177.3 179.9 183.5 186.2 189.9 192.8 196.6 199.5 203.5 206.5 210.7 218.1 225.7 229.1
  233.6 241.8 250.3 254.1
  """

test "of all the numbers that could be tones, just the 51 standard ones are, in each form" {
  standard = standard_tones.words().list()
  expect standard.size == 51
  for tenths in 590..=2610 {
    number = "{tenths / 10}.{tenths % 10}"
    var forms: List<Text> = [number, "{number}0", "PL {number}", "{number} Hz"]
    if tenths % 10 == 0 { forms.push("{tenths / 10}") }
    for form in forms {
      found = read("A,155,{form},155\nB,155,,155,{form}")
      tones =
        found.channels.map(it => settings_of(it.channel.tuning)).map(it => (it.rx_tone, it.tx_tone))
      if standard.has(number) {
        expect tones == [(number, "none"), ("none", number)]
      } else {
        expect found.problems.size == 2
      }
    }
  }
}

test "a NAC isn't read as an analog tone" {
  (headings, line) = ("Name,RX,RX NAC,TX,TX NAC", "P25,168.05,100,168.05,100")
  expect reasons("{headings}\n{line}")
    == ["2: Only analog FM can be traced, and “100” under “RX NAC” means that this is digital."]
  expect summary("{headings}\nP25,168.05,,168.05,") == ["1 P25 168.0500/none 168.0500/none"]
  expect summary("{headings.replace("NAC", "Tone/NAC")}\n{line}")
    == ["1 P25 168.0500/100.0 168.0500/100.0"]
}

test "however a NAC's heading is written, its line is digital unless it says that there's none" {
  heading = each("RX NAC", "TXNAC", "nac", "Receive NAC (hex)", "TX NAC code", "RX NAC decode")
  (cell, is_digital) = each(
    ("100", true),
    ("110.9", true),
    ("D023", true),
    ("$293", true),
    ("F7E", true),
    ("", false),
    ("CSQ", false),
    ("None", false),
    ("-", false),
  )

  for text in [
    "Name,RX,TX,{heading}\nA,155,155,{cell}",
    "Name,RX,RX tone,TX,TX tone,{heading}\nA,155,,155,,{cell}",
  ] {
    if is_digital {
      expect read(text).channels == []
      expect read(text).problems.map(it => (it.line, it.reason.contains("digital"))) == [(2, true)]
    } else {
      expect summary(text) == ["1 A 155.0000/none 155.0000/none"]
    }
  }
}

test "a heading that names a tone beside the NAC holds tones" {
  heading = each("RX Tone/NAC", "RX NAC or tone", "RX CTCSS/NAC", "RX PL/NAC", "RX Guard/NAC")
  expect summary("Name,RX,TX,{heading}\nA,155,155,100") == ["1 A 155.0000/100.0 155.0000/none"]
}
