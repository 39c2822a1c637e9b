import unicode { Category }
import ./channel { Listed }

// A row of a spreadsheet that has one for each slot, and some for repeaters.
type SheetRow =
  | channel
  | numbered_channel
  | numbered_gap
  | empty_cells
  | empty_line
  | spaces
  | repeater

test "however a radio's slots are written out, each channel keeps its slot or the list is refused" (
  rows: List<SheetRow>,
  has_headings: Bool,
) {
  var lines: List<Text> = [
    if has_headings { "Name,RX,RX tone,TX,TX tone,Kind,Slot" } else { "TOP,155" },
  ]
  var slot = if has_headings { 0 } else { 1 }
  var slots: List<Int> = if has_headings { [] } else { [1] }
  var blanks = List<Int>(), misleading = List<Int>()
  for row in rows {
    is_numbered = row is :numbered_channel | :numbered_gap
    if is_numbered and not has_headings { continue }

    if row != :repeater { slot += 1 }
    if row is :channel | :numbered_channel { slots.push(slot) }
    lines.push(match row {
      :channel => "A,155,,155,,locked"
      :numbered_channel => "A,155,,155,,locked,{slot}"
      :numbered_gap => ",,,,,,{slot}"
      :empty_cells => ",,,"
      :empty_line => ""
      :spaces => "  "
      :repeater => "Peak,168,,170,,repeater"
    })

    if row is :empty_cells | :empty_line | :spaces { blanks.push(lines.size) }
    if row == :channel { misleading += blanks }
    if row == :channel or is_numbered { blanks.clear() }
  }

  for separator in [",", ";", "\t"] {
    for ending in ["\n", "\r\n", "\r"] {
      found = read(lines.join(ending).replace(",", separator))
      expect found.problems != [] or found.channels.map(listed => listed.number) == slots
      expect found.problems.map(problem => Int(problem.line)) == misleading
    }
  }
}

fn reported_lines(text: Str) -> List<Int> { read(text).problems.map(it => Int(it.line)) }

test reported_lines {
  "\n,,\n  \nA,155\nB,156\n\n"          => []
  "\u{feff}\n\nName,RX,TX\nA,155"       => []
  "\u{feff}\"A\",155\n\nB,156"          => [2]
  "Name,RX,TX\n\nA,155"                 => [2]
  "A,155\n\nName,RX,TX\nB,156"          => [2]
  "A,155,,,,,\"Div A\n\nDiv B\"\nB,156" => []
  "A,155,,,,,\"Div A\nDiv B\"\n\nB,156" => [3]
  "A,15e\n\nB,15e\nC,157"               => [1, 2, 3]
  "Slot,Name,RX,TX\n\n2,A,15e\n,B,156"  => [3]
}

fn places(found: Listing) -> List<Text> {
  found.channels.map(it => "{it.zone} {it.number} {it.channel.name}")
}

test "each heading for the zone is understood, and only the first such column is used" {
  heading = each("Zone", "Zone Grp.", "GROUP", "bank") + each("", " Name", " No.", " Number", " #")
  found = read("Zone scan,{heading},Name,RX,TX,Zone\nyes,A,CREW,155,155,B")
  expect places(found) == ["A 1 CREW"] and found.problems == []
  expect found.ignored_headings == ["Zone scan", "Zone"]
}

test "a blank cell continues the zone above, and a repeater's is passed over" {
  found = read("""
    Group,Name,RX,RX tone,TX,TX tone,Kind
    A,CREW,163.7125,,163.7125
    ,TAC 1,168.05,,168.05
    B,TAC 2,168.2,,168.2
    Z,Bald Peak,168.7,110.9,170.975,,repeater
    ,CMD,170.975,,168.7,110.9
    A,GUARD,168.625,,168.625,110.9,locked
    """)
  expect places(found) == ["A 1 CREW", "A 2 TAC 1", "B 1 TAC 2", "B 2 CMD", "A 3 GUARD"]
  expect found.zones == ["A", "B"] and found.problems == []
}

// The zones of a visitors' list that has these lines below its headings, and the lines reported.
fn zones_and_problems(lines: Str) -> (List<Text>, List<Int>) {
  text = "Zone,Slot,Name,RX,RX tone,TX,TX tone,Kind\n{lines}"
  (read(text).zones, reported_lines(text))
}

test zones_and_problems {
  "A,1,CREW,163.7125,,163.7125\na,1,TAC 1,168.05,,168.05" => (["A"], [3])
  ",1,CREW,163.7125,,163.7125\nA,2,TAC 1,168.05,,168.05" => (["A"], [2])
  "A,1,CREW,163.7125,,163.7125\nB,1"      => (["A", "B"], [])
  ",1,X,155\n,1,Y,156\nA,1"               => (["A"], [2, 3])
  ",1,X,155\nZ,,Peak,168,,170,,repeater"  => ([], [])
  "Cañón,1,X,155\nCAÑÓN,2,Y,156"          => (["Cañón"], [])
  "1-1,1,X,155\n11,1,Y,156"               => (["1-1", "11"], [])
  "A,1,X,155\nB,1,Y,15e\n,1,Z,157"        => (["A", "B"], [3])
  "A,1,X,155\n\nB,,Y,156"                 => (["A", "B"], [3])
  "A,1,X,155\n\nB,1,Y,156"                => (["A", "B"], [])
  "A\n,,X,155"                            => (["A"], [2])
  "A,1,X,155\n',2,Y,156\n,3,Z,157"        => (["A", "'"], [3])
  "A,1,X,155\n\u{2bc}\u{2bc},2,Y,156"     => (["A", "\u{2bc}\u{2bc}"], [3])
  "A,1,X,155\n-,2,Y,15e\n--,1\n---"       => (["A", "-", "--", "---"], [3, 4, 5])
  "A,1,X,155\n-,,Peak,168,,170,,repeater" => (["A"], [])
  "-A-,1,X,155\n#2,1,Y,156"               => (["-A-", "#2"], [])
  "110.9,1,X,155\nlocked,1"               => (["110.9", "locked"], [2, 3])
  "A,1,X,155\n\"\"\"\",2,Y,156"           => (["A", "\""], [3])
}

// Each is a kind of character, and which one of that kind.
type Characters = List<(Category, u16)> where 1 <= it.size <= 3

fn spelled(characters: Characters) -> Text {
  var text = ""
  for (kind, pick) in characters {
    ranges = unicode.category_ranges(kind.label) else panic("each kind has characters")
    at = pick % (ranges.size / 2) * 2
    code = ranges[at] + pick / (ranges.size / 2) % (ranges[at + 1] - ranges[at] + 1)
    text.push_char(Char.of(u32(code)) else '-')
  }

  text
}

// Modifier letters include look-alikes of the apostrophe and the ditto mark.
fn is_letter_or_digit(kind: Category) -> Bool {
  kind.label is "Lu" | "Ll" | "Lt" | "Lo" | "Nd" | "Nl" | "No"
}

test "whatever is under Zone, it names one only if it has a letter or a digit" (drawn: Characters) {
  cell = spelled(drawn)
  line = each("2,MAYDAY,153.83,,153.83,,locked", "2")
  text =
    "Zone,Slot,Name,RX,RX tone,TX,TX tone,Kind\nNorth,1\n\"{cell.replace("\"", "\"\"")}\",{line}"
  found = read(text)
  if is_letter_or_digit(drawn[0].0) {
    expect found.problems == [] and found.zones.size == 2
  } else if not unicode.trim(cell).is_empty() and not drawn.any(it => is_letter_or_digit(it.0)) {
    expect found.problems.map(problem => problem.line) == [3]
  }
}

type ZoneCell = blank | north | north_in_capitals | south
type ZonedRow = channel | numbered_channel | empty_slot | repeater

test "however zones are interleaved, each is numbered as it would be in a list of its own" (
  rows: List<(ZoneCell, ZonedRow)>,
) {
  headings = "Slot,Name,RX,TX,Kind"
  var text = "Zone,{headings}\nNorth,1", zone = "North"
  var alone = Map.of(["North", "South"], name => ("{name}", "{headings}"))
  alone["North"] += "\n1"
  for at, (cell, kind) in rows {
    line = match kind {
      :channel => ",C{at},155"
      :numbered_channel => "{at * 2 + 2},C{at},155"
      :empty_slot => "{at * 2 + 2}"
      :repeater => ",Peak,168,170,repeater"
    }

    if kind != :repeater and cell != :blank {
      zone = if cell == :south { "South" } else { "North" }
    }

    text += "\n{["", "north", "NORTH", "South"][Int(cell)]},{line}"
    alone[zone] += "\n{line}"
  }

  found = read(text)
  expect found.problems == [] and found.channels.all(it => found.zones.has(it.zone))
  for name, list in alone {
    expect found.channels.filter(it => it.zone == name)
      == listing.read(list).channels.map(it => Listed { ..it, zone: name })
  }
}
