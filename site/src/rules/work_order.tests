import unicode
import ./air { Tuning }
import ./helpers { with_standard_tones }
import ./listing
import ./visitor_list

fn task_between(before: Str, after: Str) -> Task {
  task_for(Change {
    slot: 1,
    before: listing.read(before).channels.first()?.channel,
    after: listing.read(after).channels.first()?.channel,
  })
}

test "each change is named for what has to be entered" {
  expect task_between("", "A, 155") == :add
  expect task_between("A, 155", "") == :erase
  expect task_between("A, 155", "B, 156") == :replace
  expect task_between("A, 155", "A, 155, 100") == :retune
  expect task_between("A, 155", "B, 155") == :rename
  expect task_between("A, 155", "A, 155, , , , , Staging") == :nothing
}

test "the finished list reads back from its file" (tunings: List<(Tuning, Bool)>) {
  name = each("TAC 1", "A, \"B\"; C", "=SUM(1)", ", and B", "Cañón\t2")
  channels = List.filled_by(tunings.size, at => {
    (drawn, is_locked) = tunings[at]
    tuning = with_standard_tones(drawn)
    Listed { number: at * 2 + 1, channel: Channel { name, tuning, purpose: name, is_locked } }
  })

  expect visitor_list.read(to_csv([Zone { name: "", channels }])) == listing.Listing { channels }
}

// This covers what the proof doesn't, which is the file's quoting and its row of headings.
test "no name or purpose makes the file read back as something else" (sketches: List<Channel>) {
  channels = List.filled_by(sketches.size, at => {
    it = sketches[at]
    (name, purpose) = (unicode.trim("{it.name}{at}"), unicode.trim(it.purpose))
    tuning = with_standard_tones(it.tuning)
    Listed { number: 999 - at, channel: Channel { ..it, name, purpose, tuning } }
  })

  found = visitor_list.read(to_csv([Zone { name: "", channels }]))
  expect found.channels.all(listed => channels.has(listed))

  // A note that looks like a setting, or like another line, may be refused but never misread.
  is_plain = channels.all(listed => {
    text = listed.channel.name + listed.channel.purpose
    not text.has('\n')
      and not text.has('\r')
      and not row.looks_like_a_setting(listed.channel.purpose)
  })

  expect found == listing.Listing { channels } or (not is_plain and found.problems != [])
}

test "what a slot held is described with each setting in its own place" {
  was = listing.read("CMD, 170.975, D023I, 168.70625, 110.9").channels[0].channel
  expect change_lines([Change { slot: 7, before: was, after: none }]) == [
    Line {
      slot: 7,
      task: "Erase",
      name: "",
      settings: channel.blank_settings,
      note: "CMD, RX 170.9750 / D023I, TX 168.70625 / 110.9",
    },
  ]
}

type ZoneSketches = List<List<(Tuning, Bool)>> where 1 <= it.size <= 6

test "every zone reads back from the file, even if it's empty" (sketches: ZoneSketches) {
  names: List<Text> = ["RX", "A, \"B\"; C", "=SUM(1)", ", and B", "Cañón\t2", "1"]
  all = List.filled_by(sketches.size, index => {
    (name, tunings) = (names[index], sketches[index])
    channels = List.filled_by(tunings.size, at => {
      (drawn, is_locked) = tunings[at]
      channel = Channel { name: "TAC", tuning: with_standard_tones(drawn), is_locked }
      Listed { number: at * 2 + 1, channel, zone: name }
    })

    Zone { name, channels }
  })

  expect visitor_list.read(to_csv(all))
    == listing.Listing { channels: all.flat_map(zone => zone.channels), zones: names[..all.size] }
}
