fn host_channels(lines: Str) -> List<Text> {
  found = read("Zone,Slot,Name,RX,TX,Kind,Use\n{lines}")
  expect found.problems == []
  found.channels.map(it => {
    lock = if it.channel.is_locked { " locked" } else { "" }
    "{it.zone}{it.number} {it.channel.name}{it.channel.purpose}{lock}"
  })
}

test host_channels {
  "A,3,Tac-1,155,,,!\nB,1,X,156\nB,2,TAC 1,155,,locked,?" => ["A3 Tac-1! locked", "B1 X"]
  "A,1,X,155,,locked\nB,1,X,155\nC,1,X,155"               => ["A1 X locked"]
  "A,1,X,155\nB,1,X,155,155\nC,1,Y,155,,locked"           => ["A1 X", "B1 X", "C1 Y locked"]
  "A,1,X,155\nA,2,X,155,,locked"                          => ["A1 X", "A2 X locked"]
  "A,1,X,155\nA,2,X,155\nB,1,X,155"                       => ["A1 X"]
  ",1,X,155\nA,1,Y,156"                                   => ["1 X", "A1 Y"]
}
