// What the crew needs to know about each channel of the finished list.
import ./air { Repeater, can_talk, is_direct_only }
import ./channel { Channel, Listed }
import ./pairing { Pair, compare }

// `partners` are the host's channels that it talks with, and `snags` its pairs that don't work.
// It's `direct_only` to some of its partners.
pub data Entry {
  key slot: Int,
  channel: Channel,
  partners: List<Listed>,
  direct_only: List<Listed>,
  snags: List<Pair>,
  crew_can_talk: Bool,
}

pub fn entries(channels: [Listed], hosts: [Listed], on_air: [Repeater]) -> List<Entry> {
  claim result.size == channels.size
  claim every at, listed in channels {
    result[at].slot == listed.number
      and result[at].channel == listed.channel
      and result[at].partners
        == hosts.filter(host => can_talk(listed.channel.tuning, host.channel.tuning, on_air))
      and result[at].direct_only
        == hosts.filter(host => is_direct_only(listed.channel.tuning, host.channel.tuning, on_air))
  }

  failed = compare(channels, hosts, on_air)
    .filter(pair => not pair.is_two_way() and not pair.only_listens())
  channels.map(listed => {
    tuning = listed.channel.tuning
    Entry {
      slot: listed.number,
      channel: listed.channel,
      partners: hosts.filter(host => can_talk(tuning, host.channel.tuning, on_air)),
      direct_only: hosts.filter(host => is_direct_only(tuning, host.channel.tuning, on_air)),
      snags: failed.filter(pair => pair.visitor.number == listed.number),
      crew_can_talk: can_talk(tuning, tuning, on_air),
    }
  })
}

// Who answers on this channel.
pub fn Entry.audience(self) -> Text {
  if not @partners.is_empty() {
    return "Host's {@partners.map(host => host.channel.name).join(", ")}"
  }

  if @channel.tuning.tx is none { return "Listen only" }
  if @snags.any(pair => pair.is_one_way()) { return "One way only" }
  if @crew_can_talk { "Crew only" } else { "No link here" }
}

// The host's word on what a channel is for comes first, since this is the host's incident.
pub fn Entry.purpose(self) -> Text {
  claim every at, host in @partners {
    if @stands_for(at) and host.channel.purpose != "" { result == host.channel.purpose }
  }

  // Nobody is sent to a slot for what some other channel is for.
  claim result == @channel.purpose or any at, host in @partners {
    @stands_for(at) and result == host.channel.purpose and result != ""
  }

  theirs = @counterpart()?.channel.purpose else ""
  if theirs != "" { theirs } else { @channel.purpose }
}

// The host's channel that this slot is, among those that it talks with.
fn Entry.counterpart(self) -> Listed? {
  if @partners.size == 1 { return @partners[0] }

  tuning = @channel.tuning
  @partners.first_where(
    host => host.channel.tuning == tuning and host.channel.is_named_like(@channel)
  ) else @partners.first_where(host => host.channel.tuning == tuning)
}

// This partner is the only one, or else has the slot's settings and beats each other that does, by
// having its name or else by coming first.
spec fn Entry.stands_for(self, at: Size) -> Bool {
  chosen = @partners[at].channel
  @partners.size == 1
    or (chosen.tuning == @channel.tuning and every other, rival in @partners {
      if rival.channel.tuning == @channel.tuning {
        if chosen.is_named_like(@channel) == rival.channel.is_named_like(@channel) {
          at <= other
        } else {
          chosen.is_named_like(@channel)
        }
      }
    })
}

// A slot stands for a locked channel `elsewhere` in the radio if it has the same settings.
pub fn Entry.is_emergency(self, elsewhere: [Listed]) -> Bool {
  @channel.is_locked
    or @partners.any(host => host.channel.is_locked)
    or elsewhere.any(own => own.channel.is_locked and own.channel.tuning == @channel.tuning)
}

// Someone in trouble mustn't be sent to a slot without being told that the host won't answer there.
pub fn Entry.emergency_label(self) -> Text {
  label = "{@slot} {@channel.name}"
  if @partners.is_empty() { return "{label} ({@audience().lower_ascii()})" }
  if @direct_only.is_empty() { label } else { "{label} (direct only)" }
}

pub fn Entry.warnings(self) -> List<Text> {
  var found = @snags.filter_map(pair => warning_for(pair))
  found += @direct_only.map(host => "This reaches {host.channel.name} only within direct range.")
  if not @partners.is_empty() and not @crew_can_talk {
    found.push("Your own crew can't hear you on this.")
  }

  found
}

fn warning_for(pair: Pair) -> Text? {
  name = pair.host.channel.name
  if pair.visitor_hears { return "You hear {name}, but they can't hear you." }
  if pair.host_hears { return "{name} hears you, but you can't hear them." }
  if pair.has_same_name { "This doesn't reach the host's {name}." } else { none }
}
