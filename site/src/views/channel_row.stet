// What Settle's rows for the host's channels and for the crew's have in common. In each, `subject`
// names the channel to a screen reader, since every row's button reads the same.
import ../rules/channel { Channel }

// A channel that's still to be settled, with why, and the buttons for its `remedies`.
pub view NeededRow(
  channel: Channel,
  subject: Str,
  children: view(),
  remedies: view(),
  on.not_needed,
) {
  <li>
    <div>
      <h3>
        "{channel.name} "
        if channel.is_locked { <span class="badge danger">"Emergency"</span> " " }
        <small>{channel.purpose}</small>
      </h3>
      children()
    </div>
    <div class="row" style.gap="0.25rem">
      remedies()
      <button class="ghost small" aria-label="{subject} is not needed" on.click={on.not_needed()}>
        "Not needed"
      </button>
    </div>
  </li>
}

pub view NoSlotLeft() {
  <p class="verdict no-link">"No slot is left for it. Give up a channel, or do without."</p>
}

// A channel that's been marked as not needed.
pub view SetAsideRow(name: Str, subject: Str, children: view(), on.needed) {
  <li>
    <div>
      <h3>{name}</h3>
      children()
    </div>
    <button class="ghost small" aria-label="{subject} is needed after all" on.click={on.needed()}>
      "Needed after all"
    </button>
  </li>
}
