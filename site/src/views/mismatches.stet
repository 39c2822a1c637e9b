// What's still to be settled, each with the change that's suggested for it.
import icons { Icon }
import ../planning
import ../rules/advice { Gap, Misnomer }
import ../rules/radio { Radio }
import ./channel_row { SetAsideRow }
import ./gap_row { Elsewhere, GapRow }
import ./transfer_row { TransferRow }

pub view Mismatches(radio: Radio) {
  <div class="stack" tabindex="-1">
    if planning.missing.is_all_settled() {
      <div class="card all-settled">
        <Icon name={icons.circle_check}/>
        <p>"The crew can talk both ways on every host channel that they need."</p>
      </div>
    }
    if not planning.missing.listen_only.is_empty() {
      names = planning.missing.listen_only.map(host => host.channel.name).join(", ")
      <p class="muted listen-only">
        "Nobody can talk on {names}, since the host's list gives no TX."
      </p>
    }
    if not planning.suggestions.is_empty() { <AcceptAll count={planning.suggestions.size}/> }
    if not planning.transfers.is_empty() {
      <section class="card transfers">
        <h2>"The crew's emergency channels that this zone lacks"</h2>
        <ul class="todo">
          for transfer in planning.transfers key transfer.original.id() {
            <TransferRow transfer={transfer} radio={radio}/>
          }
        </ul>
      </section>
    }
    <Gaps
      title="Host channels that the crew can't talk on"
      gaps={planning.gaps.filter(gap => gap.direct_slot is none)}
      radio={radio}
    />
    <Gaps
      title="Host channels that the crew reaches only directly"
      gaps={planning.gaps.filter(gap => gap.direct_slot is not none)}
      radio={radio}
    />
    if not planning.misnomers.is_empty() {
      <section class="card misnomers">
        <h2>"Names that would mislead"</h2>
        <ul class="todo">
          for misnomer in planning.misnomers key misnomer.pair.visitor.number {
            <MisnomerRow misnomer={misnomer}/>
          }
        </ul>
      </section>
    }
    if not planning.set_aside.is_empty() or not planning.own_set_aside.is_empty() { <SetAside/> }
  </div>
}

view Gaps(title: Str, gaps: [Gap], radio: Radio) {
  if not gaps.is_empty() {
    <section class="card gaps">
      <h2>{title}</h2>
      <ul class="todo">
        for gap in gaps key gap.host.id() { <GapRow gap={gap} radio={radio}/> }
      </ul>
    </section>
  }
}

view AcceptAll(count: Size) {
  <div class="row">
    <button class="primary" on.click={planning.accept_suggestions()}>
      <Icon name={icons.wand_sparkles}/>
      if count == 1 { "Take the suggestion" } else { "Take all {count} suggestions" }
    </button>
    <span class="muted">
      "This breaks no working link to the host, and moves nothing that's locked."
    </span>
  </div>
}

view MisnomerRow(misnomer: Misnomer) {
  (slot, host) = (misnomer.pair.visitor.number, misnomer.pair.host.channel)

  <li>
    <div>
      <h3>"Slot {slot}, {misnomer.pair.visitor.channel.name}"</h3>
      <p>
        "It doesn't talk with the host's {host.name}."
        if misnomer.partner is some(partner) { " It's really their {partner.channel.name}." }
        if misnomer.renamed() is none { " The crew card will warn of that." }
      </p>
    </div>
    if misnomer.renamed() is some(better) {
      <button class="small" on.click={planning.program(slot, better)}>
        "Rename to {better.name}"
      </button>
    }
  </li>
}

view SetAside() {
  <section class="card set-aside">
    <h2>"Not needed by this crew"</h2>
    <ul class="todo">
      for own in planning.own_set_aside key own.id() {
        <SetAsideRow
          name={own.channel.name}
          subject="The crew's {own.channel.name}"
          on.needed={planning.set_own_needed(own.channel, true)}
        >
          <p>"It's the crew's emergency channel {own.whereabouts()}."</p>
        </SetAsideRow>
      }
      for host in planning.set_aside key host.id() {
        <SetAsideRow
          name={host.channel.name}
          subject={host.channel.name}
          on.needed={planning.set_needed(host.channel, true)}
        >
          <Elsewhere host={host}/>
        </SetAsideRow>
      }
    </ul>
  </section>
}
