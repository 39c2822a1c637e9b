// The two lists side by side, with a wire between each pair.
import icons { Icon }
import ../desk
import ../rules/channel { Listed }
import ../rules/frequency
import ../rules/job { Side }
import ../rules/pairing { Pair }
import ./focus { Focus }

// The wires' drawing is in these units, and is stretched to fit between the two columns.
const row_height = 40
const width = 200

pub view Board(visitors: [Listed], hosts: [Listed], pairs: [Pair], focused: Focus, on.pick: Focus) {
  live height = max(visitors.size, hosts.size) * row_height

  <section class="board dark" aria-label="Who hears whom">
    <h2 class="side-visitors">{desk.current.name_of(:visitors)}</h2>
    <h2 class="side-host">{desk.current.name_of(:host)}</h2>
    <Jacks
      side={:visitors}
      channels={visitors}
      pairs={pairs}
      focused={focused}
      on.pick={on.pick(value)}
    />
    <svg
      class="wires"
      viewBox="0 0 {width} {@height}"
      preserveAspectRatio="none"
      aria-hidden="true"
    >
      for pair in pairs key (pair.visitor.number, pair.host.id()) {
        <Wire
          pair={pair}
          left={middle_of(pair.visitor, visitors)}
          right={middle_of(pair.host, hosts)}
          is_focused={focus.of(pair) == focused}
          on.pick={on.pick(focus.of(pair))}
        />
      }
    </svg>
    <Jacks side={:host} channels={hosts} pairs={pairs} focused={focused} on.pick={on.pick(value)}/>
    <ul class="legend">
      <li class="two-way">"Both ways"</li>
      <li class="one-way">"One way, toward the side that hears"</li>
      <li class="no-link">"Looks alike, but no link"</li>
      if pairs.any(pair => pair.only_listens()) { <li class="listening">"Both only listen"</li> }
    </ul>
    <p class="hint">"Pick a channel or a wire to trace it."</p>
  </section>
}

fn middle_of(listed: Listed, channels: [Listed]) -> Int {
  row = channels.find_where(other => other.is_at(listed)) else panic("a pair's channels are listed")
  row * row_height + row_height / 2
}

// The class that colors a link, wherever it's drawn.
pub fn link_class(pair: Pair) -> Literal {
  if pair.only_listens() { return "listening" }
  if pair.is_two_way() { "two-way" } else if pair.is_one_way() { "one-way" } else { "no-link" }
}

// A channel takes the color of its best link.
fn best_class(pairs: [Pair]) -> Literal {
  best = pairs.max_by(pair => (pair.is_two_way(), pair.is_one_way())) else return "unpaired"
  link_class(best)
}

view Jacks(side: Side, channels: [Listed], pairs: [Pair], focused: Focus, on.pick: Focus) {
  <ol class="jacks side-{side.name}">
    for listed in channels key listed.id() {
      own_pairs = pairs.filter(pair => pair.on(side).is_at(listed))
      <li class={best_class(own_pairs)}>
        <button
          class="plain jack"
          aria-pressed={focused.is_on(side, listed)}
          on.click={on.pick(focused.moved_to(side, listed, own_pairs))}
        >
          <span class="slot">"{listed.number}"</span>
          <span class="name">{listed.channel.name}</span>
          if listed.channel.is_locked { <Icon name={icons.lock} aria-label="locked"/> }
          <span class="figure">{frequency.show(listed.channel.tuning.rx.frequency)}</span>
        </button>
      </li>
    }
  </ol>
}

// `left` and `right` are the heights of the wire's ends. An arrowhead points at each side that
// hears.
view Wire(pair: Pair, left: Int, right: Int, is_focused: Bool, on.pick) {
  curve = "M 0 {left} H 12 C 100 {left} 100 {right} {width - 12} {right} H {width}"

  <g
    role="presentation"
    class="wire {link_class(pair)}"
    class.leftward={not pair.host_hears}
    class.focused={is_focused}
    on.click={on.pick()}
  >
    <path class="halo" d={curve}/>
    <path class="line" d={curve}/>
    if pair.visitor_hears { <path class="arrow" d="M 0 {left} l 12 -6 v 12 z"/> }
    if pair.host_hears { <path class="arrow" d="M {width} {right} l -12 -6 v 12 z"/> }
  </g>
}
