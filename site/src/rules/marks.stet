// The marks that the technician puts on the lists' lines, which are ticks that lock a channel and
// switches that take a repeater off the air. An edit can take a line from under its mark, so each
// mark's lines are counted before every edit, and she's asked about any that has fewer afterwards.
part of job

// A tick goes by the name key of a visitors' channel, and an off-air switch by a whole repeater.
pub type Mark = tick(Text) | off_air(Repeater)
pub Mark is Json

pub data LineCount is Json { mark: Mark, lines: Int }

// A mark whose line has been edited or removed. There's no telling which, so the technician has to
// check. It `is_gone` if it's still set but has no line at all, and otherwise stays on any others.
pub data LostMark { mark: Mark, is_gone: Bool }

pub fn Job.set_locked(edit self, name: Str, is_locked: Bool) {
  claim every key: Text {
    @locked_names.has(key)
      == if key == name_key(name) { is_locked } else { (old @locked_names).has(key) }
  }

  claim self == Job { ..old self, locked_names: @locked_names }

  key = name_key(name)
  @locked_names.retain(other => other != key)
  if is_locked { @locked_names.push(key) }
}

pub fn Job.set_on_air(edit self, repeater: Repeater, is_on: Bool) {
  claim every other: Repeater {
    @off_air.has(other) == if other == repeater { not is_on } else { (old @off_air).has(other) }
  }

  claim self == Job { ..old self, off_air: @off_air }

  @off_air.retain(other => other != repeater)
  if not is_on { @off_air.push(repeater) }
}

// Adds the locks that were set on the page. A lock in the list itself can't be taken off there.
pub fn with_locks(channels: [Listed], locked_names: [Text]) -> List<Listed> {
  claim result.size == channels.size
  claim every at, listed in channels {
    (before, after) = (listed.channel, result[at].channel)
    result[at].number == listed.number
      and after == Channel { ..before, is_locked: after.is_locked }
      and after.is_locked == (before.is_locked or locked_names.has(name_key(before.name)))
  }

  channels.map(listed => {
    is_locked = listed.channel.is_locked or locked_names.has(name_key(listed.channel.name))
    Listed { ..listed, channel: Channel { ..listed.channel, is_locked } }
  })
}

// `visitors` and `host` are the lists as they read before this edit.
pub fn Job.set_list(edit self, side: Side, text: Str, visitors: Listing, host: Listing) {
  claim @agency(side).list == text
  claim @locked_names == old @locked_names and @off_air == old @off_air and @plan == old @plan

  // However the lists read afterwards, the page asks if a tick or a switch has lost a line.
  claim every lists: (Listing, Listing) {
    every mark: Mark {
      if @has(mark) and lines_with(mark, lists.0, lists.1) < lines_with(mark, visitors, host) {
        @has_to_ask(lists.0, lists.1)
      }
    }
  }

  // An edit that changes no line neither raises that question nor answers it.
  claim @has_to_ask(visitors, host) == (old self).has_to_ask(visitors, host)

  @line_counts = @counts_in(visitors, host)
  @agency(side).list = text
}

// A count that the lists fall short of stays, even if its mark has been taken off since.
fn Job.counts_in(self, visitors: Listing, host: Listing) -> List<LineCount> {
  claim every mark: Mark {
    if @has(mark) {
      any count in result {
        count.mark == mark and count.lines >= lines_with(mark, visitors, host)
      }
    }
  }

  claim every count: LineCount {
    if lines_with(count.mark, visitors, host) < count.lines {
      result.has(count) == @line_counts.has(count)
    }
  }

  lines = marks_of_lines(visitors, host)
  unchecked = @line_counts.filter(count => count.is_short(lines))
  unchecked
    + @marks()
      .filter(mark => not unchecked.any(count => count.mark == mark))
      .map(mark => LineCount { mark, lines: lines.count(line => line == mark) })
}

// Those that are gone come first.
pub fn Job.lost_marks(self, visitors: Listing, host: Listing) -> List<LostMark> {
  claim result.is_empty() == not @has_to_ask(visitors, host)

  lines = marks_of_lines(visitors, host)
  gone = @marks().filter(mark => not lines.has(mark) and not @needs_no_line(mark))
  prove every mark in gone { @has(mark) and lines_with(mark, visitors, host) == 0 }

  thinned = @line_counts.filter(count => count.is_short(lines) and not gone.has(count.mark))
  gone.map(mark => LostMark { mark, is_gone: true })
    + thinned.map(count => LostMark { mark: count.mark, is_gone: false })
}

// She has checked, so the marks that are gone are dropped, and the counting starts afresh.
pub fn Job.forget(edit self, lost: [LostMark]) {
  // The lines that are left keep their ticks and switches.
  claim every key in old @locked_names {
    @locked_names.has(key) or lost.has(LostMark { mark: :tick(key), is_gone: true })
  }

  claim every repeater in old @off_air {
    @off_air.has(repeater) or lost.has(LostMark { mark: :off_air(repeater), is_gone: true })
  }

  @locked_names.retain(key => not is_gone(:tick(key), lost))
  @off_air.retain(repeater => not is_gone(:off_air(repeater), lost))
  @line_counts.clear()
}

fn is_gone(mark: Mark, lost: [LostMark]) -> Bool { lost.has(LostMark { mark, is_gone: true }) }

// An assumed repeater is in neither list.
fn Job.needs_no_line(self, mark: Mark) -> Bool {
  mark is :off_air(repeater) and @plan.assumed.has(repeater)
}

fn Job.marks(self) -> List<Mark> { marks_of(@locked_names, @off_air) }

fn marks_of(name_keys: [Text], repeaters: [Repeater]) -> List<Mark> {
  name_keys.map(key => Mark.tick(key)) + repeaters.map(repeater => Mark.off_air(repeater))
}

// The mark that would go on each line of the lists.
fn marks_of_lines(visitors: Listing, host: Listing) -> List<Mark> {
  claim every mark: Mark {
    result.count(line => line == mark) == lines_with(mark, visitors, host)
  }

  keys = visitors.channels.map(listed => name_key(listed.channel.name))
  marks_of(keys, visitors.repeaters + host.repeaters)
}

fn LineCount.is_short(self, lines: [Mark]) -> Bool { lines.count(line => line == @mark) < @lines }

spec fn Job.has(self, mark: Mark) -> Bool {
  match mark {
    :tick(key) => @locked_names.has(key)
    :off_air(repeater) => @off_air.has(repeater)
  }
}

spec fn lines_with(mark: Mark, visitors: Listing, host: Listing) -> Int {
  match mark {
    :tick(key) => visitors.channels.count(it => name_key(it.channel.name) == key)
    :off_air(repeater) => (visitors.repeaters + host.repeaters).count(it => it == repeater)
  }
}

// A mark has no line, or has fewer than it had.
spec fn Job.has_to_ask(self, visitors: Listing, host: Listing) -> Bool {
  (any key in @locked_names { lines_with(:tick(key), visitors, host) == 0 })
    or (any repeater in @off_air {
      lines_with(:off_air(repeater), visitors, host) == 0 and not @plan.assumed.has(repeater)
    })
    or any count in @line_counts { lines_with(count.mark, visitors, host) < count.lines }
}
