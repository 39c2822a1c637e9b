// Any two channels, with each direction drawn from the sender to the listener.
import icons { Icon }
import ../desk
import ../rules/air { Receiver, Signal }
import ../rules/channel { Listed }
import ../rules/frequency
import ../rules/job { Side }
import ../rules/tracing
import ./focus { Focus }

pub view TracePanel(visitors: [Listed], hosts: [Listed], focused: Focus, on.pick: Focus) {
  visitor = visitors.first_where(listed => focused.is_on(:visitors, listed)) else return
  host = hosts.first_where(listed => focused.is_on(:host, listed)) else return

  <section id="trace" class="card stack" aria-label="Trace">
    <div class="pickers">
      <Picker
        side={:visitors}
        channels={visitors}
        chosen={visitor}
        on.pick={on.pick(focused.set_to(:visitors, value))}
      />
      <Picker
        side={:host}
        channels={hosts}
        chosen={host}
        on.pick={on.pick(focused.set_to(:host, value))}
      />
    </div>
    <Direction caller={:visitors} from={visitor} to={host}/>
    <Direction caller={:host} from={host} to={visitor}/>
  </section>
}

view Picker(side: Side, channels: [Listed], chosen: Listed, on.pick: Listed) {
  fn pick(id: Str) {
    on.pick(channels.first_where(listed => listed.id() == id) else return)
  }

  <label class="side-{side.name}">
    if side == :host { "Host's channel" } else { "Visitors' channel" }
    <select value={chosen.id()} on.change={pick(value)}>
      for listed in channels key listed.id() {
        <option value={listed.id()}>"{listed.number} · {listed.channel.name}"</option>
      }
    </select>
  </label>
}

view Direction(caller: Side, from: Listed, to: Listed) {
  live trace = tracing.follow(from.channel.tuning, to.channel.tuning, desk.on_air, desk.repeaters)
  live is_heard = @trace.ending == :heard
  live listener: Side = if caller == :host { :visitors } else { :host }

  <div class="direction {if @is_heard { "two-way" } else { "no-link" }}">
    <h3>
      if caller == :host { "The host calls the visitors: " } else { "The visitors call the host: " }
      <strong>
        if @is_heard { "heard" } else { "not heard" }
      </strong>
    </h3>
    <ol class="path">
      <Station name={from.channel.name} side={caller} sends={@trace.sent} hop={:start}/>
      for at, repeater in @trace.passed key at {
        <Station name={repeater.name} needs={repeater.input} sends={repeater.output} hop={:passes}/>
      }
      if @trace.stopped_at() is some(repeater) {
        <Station name={repeater.name} needs={repeater.input} hop={:fails}/>
        <Station name={to.channel.name} side={@listener} needs={@trace.to} hop={:unreached}/>
      } else {
        <Station
          name={to.channel.name}
          side={@listener}
          needs={@trace.to}
          hop={if @is_heard { :passes } else { :fails }}
        />
      }
    </ol>
    <p>{@trace.explain()}</p>
  </div>
}

// What becomes of the signal on its way into a station.
type Hop = start | passes | fails | unreached

// A radio, or a repeater if it has no side.
view Station(
  name: Str,
  hop: Hop,
  side: Side? = none,
  needs: Receiver? = none,
  sends: Signal? = none,
) {
  <li class="station hop-{hop.name} side-{side?.name else "repeater"}">
    <span class="mast">
      <Icon name={if side is none { icons.radio_tower } else { icons.radio }}/>
    </span>
    <strong>{name}</strong>
    if needs is some(receiver) {
      <small>"RX {frequency.show(receiver.frequency)} " <b>{receiver.tone.phrase()}</b></small>
    }
    if sends is some(signal) {
      <small>"TX {frequency.show(signal.frequency)} " <b>{signal.tone.phrase()}</b></small>
    }
  </li>
}
