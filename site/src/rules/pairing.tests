import ./example
import ./listing

fn pairs_of(visitor_list: Str, host_list: Str) -> List<Pair> {
  (visitors, hosts) = (listing.read(visitor_list), listing.read(host_list))
  expect visitors.problems == [] and hosts.problems == []
  compare(visitors.channels, hosts.channels, hosts.repeaters)
}

fn verdicts(visitor_list: Str, host_list: Str) -> List<Text> {
  pairs_of(visitor_list, host_list).map(pair => {
    "{pair.visitor.channel.name} + {pair.host.channel.name}: {pair.verdict().name}"
  })
}

test "the example is paired by who hears whom" {
  expect verdicts(example.visitor_list, example.host_list) == [
    "FED CMD 1 + COMMAND: other_name",
    "FED CMD 2 + CMD NORTH: host_cannot_hear",
    "TAC 1 + TAC 1: alike",
    "TAC 2 + TAC 2: false_match",
    "TAC 3 + TAC 2: other_name",
    "TAC 3 + TAC 3: false_match",
    "WHITE 1 + VFIRE21: host_cannot_hear",
    "AIR GROUND + AIR-GROUND: false_match",
    "TENDERS + WATER: visitor_cannot_hear",
    "AIR GUARD + AIR GUARD: alike",
  ]
}

test "a matching name with other settings is exposed, even when it works" {
  expect verdicts("Tac-1, 155, , 155, 110.9", "TAC 1, 155, , 155")
    == ["Tac-1 + TAC 1: other_settings"]
}

test "channels that only their tones keep apart are a near miss" {
  expect verdicts("A, 155, 100, 155, 100", "B, 155, 123, 155, 123") == ["A + B: near_miss"]
}

test "a host channel counts once however many slots reach it, and not if it only receives" {
  host_list = "A, 155, , 155\nB, 156, , 156\nWX, 162.55"
  pairs = pairs_of("X, 155, , 155\nY, 155, , 155\nB, 156", host_list)
  expect tally(listing.read(host_list).channels, pairs)
    == Tally { linked: 1, talkable: 2, one_way: 1, misleading: 1 }
}

test "a broadcast that both sides monitor isn't compatible, and isn't a false alarm either" {
  expect verdicts("WX, 162.55", "WX, 162.55") == ["WX + WX: listen_only"]
  expect verdicts("WX, 162.55", "WX, 162.4") == ["WX + WX: false_match"]
  expect pairs_of("WX, 162.55", "WX, 162.55").map(pair => pair.is_misleading()) == [false]
}
