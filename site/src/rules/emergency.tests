import ./listing

// What's suggested for a zone of four slots, whose first is in use.
fn suggested(lines: Str) -> List<Text> {
  loaded = radio.load(listing.read("X,150,,150").channels, 4) else panic("the list fits")
  elsewhere = listing.read("Locked,Zone,Slot,Name,RX,TX,TX tone\n{lines}").channels
  transfers(loaded, left_behind(loaded, elsewhere))
    .map(it => "{it.original.channel.name} {it.slot.map(slot => "{slot}") else "nowhere"}")
}

test suggested {
  "x,A,2,P,151"                                        => ["P 2"]
  "x,A,1,P,151"                                        => ["P 4"]
  ",A,2,P,151\nx,A,3,Q,150,150"                        => []
  "x,A,2,X,150,150,100"                                => ["X 2"]
  ",A,1,P,151\nx,B,3,Q,151\nx,A,2,R,151"               => ["Q 3"]
  "x,A,1,P,151\nx,B,4,Q,152\nx,A,3,R,153\nx,A,2,S,154" => ["P 4", "Q 3", "R 2", "S nowhere"]
}
