import ./helpers { set_up }
import ./listing

const host_list = """
  CMD,   170, , 168, , locked
  GUARD, 155, , 155, , locked
  SOS,   155, , 155, , locked
  TAC,   151, , 151
  Peak,  168, , 170, , repeater
  """

// The names that slot 1 is kept for, if `line` were to replace it.
fn reasons(visitor_list: Str, line: Str) -> List<Text> {
  (loaded, scene) = set_up(visitor_list, host_list, 2)
  content = listing.read(line).channels.first()?.channel
  host_channels_at_stake(loaded, 1, content, scene).map(host => host.channel.name)
}

test reasons {
  "A, 155, , 155", ""                         => ["GUARD", "SOS"]
  "A, 155, , 155", "A, 155"                   => ["GUARD", "SOS"]
  "A, 155, , 155", "B, 155, , 155, 100"       => []
  "A, 155, , 155\nB, 155, , 155", ""          => []
  "A, 155, , 155\nDEAF, 155, 100, 155", ""    => ["GUARD", "SOS"]
  "A, 151, , 151", ""                         => []
  "A, 170, , 168", "DIRECT, 170, , 170"       => ["CMD"]
  "A, 170, , 168\nDIRECT, 170, , 170", ""     => ["CMD"]
  "DIRECT, 170, , 170", ""                    => ["CMD"]
  "DIRECT, 170, , 170", "A, 170, , 168"       => []
  "DIRECT, 170, , 170\nOTHER, 170, , 170", "" => []
}
