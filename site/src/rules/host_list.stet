// Reads the host's list, in which a channel may be repeated from zone to zone.
import ./air { Tuning }
import ./channel { Listed, name_key }
import ./listing { Listing }

// The host's zones only keep its numbers apart.
pub fn read(text: Str) -> Listing {
  as_listed = listing.read(text)
  Listing { ..as_listed, channels: counted_once(as_listed.channels), zones: [] }
}

// A channel that's in several zones counts as first listed, and is locked if any of them is.
fn counted_once(channels: [Listed]) -> List<Listed> {
  // No channel or lock is lost, and none is made up.
  claim every listed in channels { is_among(listed, result) }
  claim every kept in result { is_among(kept, channels) }

  var zones_with = Map<(Text, Tuning), Set<Text>>()
  for listed in channels {
    _ = zones_with.get_or_insert(identity_of(listed), Set()).add(listed.zone)
  }

  var found = List<Listed>()

  // Where `found` has each channel that's in several zones.
  var merged = Map<(Text, Tuning), Size>()
  for listed in channels {
    invariant every identity, first in merged {
      first < found.size and identity == identity_of(found[first])
    }

    identity = identity_of(listed)
    if merged.get(identity) is some(first) {
      spec before = found
      if listed.channel.is_locked { found[first].channel.is_locked = true }
      prove every index, was in before {
        identity_of(found[index]) == identity_of(was)
          and (if was.channel.is_locked { found[index].channel.is_locked })
      }

      prove is_among(listed, found)
      continue
    }

    if zones_with.get(identity) is some(zones) and zones.size > 1 { merged[identity] = found.size }
    found.push(listed)
  }

  found
}

fn identity_of(listed: Listed) -> (Text, Tuning) {
  (name_key(listed.channel.name), listed.channel.tuning)
}

// One of them has its name and settings, and is locked if it is.
spec fn is_among(listed: Listed, channels: [Listed]) -> Bool {
  any other in channels {
    identity_of(other) == identity_of(listed)
      and (if listed.channel.is_locked { other.channel.is_locked })
  }
}
