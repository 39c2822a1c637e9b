import ./listing

// The card's entry for a radio with one channel.
fn entry_for(line: Str, host_list: Str) -> Entry {
  hosts = listing.read(host_list)
  entries(listing.read(line).channels, hosts.channels, hosts.repeaters)[0]
}

fn wording(line: Str, host_list: Str) -> (Text, List<Text>) {
  entry = entry_for(line, host_list)
  (entry.audience(), entry.warnings())
}

test "a channel that the host doesn't have says who is left" {
  expect wording("A, 151, , 151", "B, 155, , 155") == ("Crew only", [])
  expect wording("A, 151, , 152", "B, 155, , 155") == ("No link here", [])
  expect wording("WX, 162.55", "WX, 162.55") == ("Listen only", [])
}

test "a one-way link says which side is deaf" {
  expect wording("A, 155, , 155", "B, 155, 100, 155")
    == ("One way only", ["You hear B, but they can't hear you."])
  expect wording("A, 155, 100, 155, 100", "B, 155, , 155")
    == ("One way only", ["B hears you, but you can't hear them."])
}

test "a channel that talks can still need a warning" {
  expect wording("A, 155, , 155", "A, 151, , 151\nB, 155, , 155\nC, 155, , 155")
    == ("Host's B, C", ["This doesn't reach the host's A."])
  expect wording("A, 151, , 155", "BASE, 155, , 151")
    == ("Host's BASE", ["Your own crew can't hear you on this."])
}

test "the host's purpose and emergency mark carry over to the channel that reaches it" {
  entry = entry_for("A, 155, , 155, , , Beach patrol", "B, 155, , 155, , locked, Medevac")
  expect entry.purpose() == "Medevac" and entry.is_emergency([])
}

test "a slot that sends straight to a repeater channel's radios is warned of" {
  host = "CMD, 170, , 168\nDIRECT, 170, , 170\nPeak, 168, , 170, , repeater"
  warning = "This reaches CMD only within direct range."
  expect wording("A, 170, , 170", host) == ("Host's CMD, DIRECT", [warning])
  expect wording("A, 170, , 168", host) == ("Host's CMD, DIRECT", [])
  expect wording("REVERSE, 168, , 170", host).1.has(warning)
}

// The use of a slot that's called B, and is on 155 with no tones.
fn use_among(host_list: Str) -> Text { entry_for("B,155,,155,,,Own", host_list).purpose() }

test use_among {
  "B,156,,156,,,Deaf"                            => "Own"
  "A,155,,155,100,,Only"                         => "Only"
  "B,155,,155,100,,Named\nA,155,,155,,,Same"     => "Same"
  "B,155,,155,100,,Named\nA,155,,155,123,,Other" => "Own"
  "A,155,,155,,,First\nb,155,,155,,,Named"       => "Named"
  "B,155,,155,100,,Toned\nA,155,,155,,,First\nC,155,,155,,,Second" => "First"
  "A,155,,155,,,First\nB,155,,155"               => "Own"
  "A,155,,155\nC,155,,155,,,Second"              => "Own"
}
