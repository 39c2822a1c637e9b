// Pairs the visitors' channels with the host's, by who hears whom.
import ./air { Repeater, can_reach, reaches }
import ./channel { Listed, name_key }
import ./job { Side }

pub data Pair {
  visitor: Listed,
  host: Listed,
  host_hears: Bool,
  visitor_hears: Bool,
  has_same_name: Bool,
}

// How a pair stands, with the most dangerous first.
pub table Verdict     | label: Str                | is_compatible: Bool {
  false_match         | "Same name, no link"      | false
  host_cannot_hear    | "Host can't hear"         | false
  visitor_cannot_hear | "Visitors can't hear"     | false
  near_miss           | "Same frequency, no link" | false
  listen_only         | "Both only listen"        | false
  other_settings      | "Talks, settings differ"  | true
  other_name          | "Talks, names differ"     | true
  alike               | "Talks"                   | true
}

pub fn Pair.verdict(self) -> Verdict {
  claim result.is_compatible == (@host_hears and @visitor_hears)
  claim (result == :host_cannot_hear) == (@visitor_hears and not @host_hears)
  claim (result == :visitor_cannot_hear) == (@host_hears and not @visitor_hears)
  claim if result == :alike { @visitor.channel.tuning == @host.channel.tuning }

  if @only_listens() and not @host_hears and not @visitor_hears { return :listen_only }
  has_same_tuning = @visitor.channel.tuning == @host.channel.tuning
  verdict_for(@host_hears, @visitor_hears, @has_same_name, has_same_tuning)
}

table verdict_for(
  host_hears: Bool,
  visitor_hears: Bool,
  same_name: Bool,
  same_tuning: Bool,
) -> Verdict {
  true  | true  | true  | true  => :alike
  true  | true  | true  | false => :other_settings
  true  | true  | false | _     => :other_name
  true  | false | _     | _     => :visitor_cannot_hear
  false | true  | _     | _     => :host_cannot_hear
  false | false | true  | _     => :false_match
  false | false | false | _     => :near_miss
}

pub fn Pair.on(self, side: Side) -> read Listed {
  if side == :host { @host } else { @visitor }
}

pub fn Pair.is_two_way(self) -> Bool { @host_hears and @visitor_hears }

pub fn Pair.is_one_way(self) -> Bool { @host_hears != @visitor_hears }

// Both sides monitor one frequency, as for a weather broadcast, so nobody expects to talk on it.
pub fn Pair.only_listens(self) -> Bool {
  (ours, theirs) = (@visitor.channel.tuning, @host.channel.tuning)
  ours.tx is none and theirs.tx is none and ours.rx.frequency == theirs.rx.frequency
}

// Whether the name would lead someone to expect a link that doesn't work.
pub fn Pair.is_misleading(self) -> Bool {
  @has_same_name and not @is_two_way() and not @only_listens()
}

spec fn Pair.is_truthful(self, on_air: [Repeater]) -> Bool {
  (ours, theirs) = (@visitor.channel, @host.channel)
  @host_hears == can_reach(ours.tuning, theirs.tuning, on_air)
    and @visitor_hears == can_reach(theirs.tuning, ours.tuning, on_air)
    and @has_same_name == ours.is_named_like(theirs)
}

spec fn must_be_shown(visitor: Listed, host: Listed, on_air: [Repeater]) -> Bool {
  (ours, theirs) = (visitor.channel, host.channel)
  can_reach(ours.tuning, theirs.tuning, on_air)
    or can_reach(theirs.tuning, ours.tuning, on_air)
    or ours.is_named_like(theirs)
}

// Every pair that's linked in either direction, has one name, or listens on one frequency.
pub fn compare(visitors: [Listed], hosts: [Listed], on_air: [Repeater]) -> List<Pair> {
  claim every pair in result { pair.is_truthful(on_air) }
  claim every pair in result { visitors.has(pair.visitor) and hosts.has(pair.host) }
  claim every visitor in visitors {
    every host in hosts {
      if must_be_shown(visitor, host, on_air) {
        any pair in result { pair.visitor == visitor and pair.host == host }
      }
    }
  }

  host_keys = hosts.map(host => name_key(host.channel.name))
  var pairs = List<Pair>()
  for visitor in visitors {
    key = name_key(visitor.channel.name)
    for at, host in hosts {
      (ours, theirs) = (visitor.channel.tuning, host.channel.tuning)
      (host_hears, visitor_hears) = (reaches(ours, theirs, on_air), reaches(theirs, ours, on_air))
      has_same_name = key == host_keys[at]
      if host_hears or visitor_hears or has_same_name or ours.rx.frequency == theirs.rx.frequency {
        pairs.push(Pair { visitor, host, host_hears, visitor_hears, has_same_name })
      }
    }
  }

  pairs
}

pub fn is_linked(host: Listed, pairs: [Pair]) -> Bool {
  pairs.any(pair => pair.host.is_at(host) and pair.is_two_way())
}

// `talkable` leaves out the host's channels that only receive, since nobody can talk on those.
pub data Tally { linked: Int, talkable: Int, one_way: Int, misleading: Int }

pub fn tally(hosts: [Listed], pairs: [Pair]) -> Tally {
  Tally {
    linked: hosts.count(host => is_linked(host, pairs)),
    talkable: hosts.count(host => host.channel.tuning.tx is not none),
    one_way: pairs.count(pair => pair.is_one_way()),
    misleading: pairs.count(pair => pair.is_misleading()),
  }
}
