// Which two channels are being traced.
import ../rules/channel { Listed }
import ../rules/job { Side }
import ../rules/pairing { Pair }

// The visitors' channel goes by its slot, and the host's by its id, since its zones share numbers.
pub data Focus { visitor: Int, host: Text }

pub fn of(pair: Pair) -> Focus { Focus { visitor: pair.visitor.number, host: pair.host.id() } }

pub fn Focus.is_on(self, side: Side, listed: Listed) -> Bool {
  if side == :host { @host == listed.id() } else { @visitor == listed.number }
}

pub fn Focus.set_to(self, side: Side, listed: Listed) -> Focus {
  if side == :host {
    Focus { ..self, host: listed.id() }
  } else {
    Focus { ..self, visitor: listed.number }
  }
}

// Picking a channel picks one of its `own_pairs`, and picking it again goes on to the next. If it
// has none, the other side stays as it was.
pub fn Focus.moved_to(self, side: Side, listed: Listed, own_pairs: [Pair]) -> Focus {
  if own_pairs.is_empty() { return @set_to(side, listed) }

  next = own_pairs.find_where(pair => of(pair) == self).map(at => at + 1) else 0
  of(own_pairs[next % own_pairs.size])
}

// What was chosen, while both channels are still there. Otherwise a one-way link is the most useful
// thing to show, since it's the hardest to notice in the field.
pub fn chosen_or_default(
  chosen: Focus?,
  visitors: [Listed],
  hosts: [Listed],
  pairs: [Pair],
) -> Focus {
  if chosen is some(it)
      and visitors.any(listed => listed.number == it.visitor)
      and hosts.any(listed => listed.id() == it.host) {
    return it
  }

  if (pairs.first_where(pair => pair.is_one_way()) else pairs.first()) is some(pair) {
    return of(pair)
  }

  Focus { visitor: visitors.first()?.number else 1, host: hosts.first()?.id() else "" }
}
