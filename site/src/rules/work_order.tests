import ./air { Tuning }
import ./listing

fn task_between(before: Str, after: Str) -> Task {
  task_for(Change {
    slot: 1,
    before: listing.read(before).channels.first()?.channel,
    after: listing.read(after).channels.first()?.channel,
  })
}

test "each change is named for what has to be entered" {
  expect task_between("", "A, 155") == :add
  expect task_between("A, 155", "") == :erase
  expect task_between("A, 155", "B, 156") == :replace
  expect task_between("A, 155", "A, 155, 100") == :retune
  expect task_between("A, 155", "B, 155") == :rename
  expect task_between("A, 155", "A, 155, , , , , Staging") == :nothing
}

test "the finished list reads back from its file" (tunings: List<(Tuning, Bool)>) {
  name = each("TAC 1", "A, \"B\"; C", "=SUM(1)", "Cañón\t2")
  channels = List.filled_by(tunings.size, at => {
    (tuning, is_locked) = tunings[at]
    Listed { number: at * 2 + 1, channel: Channel { name, tuning, purpose: name, is_locked } }
  })

  expect listing.read(to_csv(channels)) == listing.Listing { channels }
}
