# Reviews

## 2027-01-09, at 2994274

Four bugs, each seen in the released page in Chromium. Below, a slash separates a list's lines, there
are 4 slots, and CREW, TAC 1, TAC 2, CMD, PEAK and ZHEAD stand for these:

    CREW,163.7125,,163.7125      CMD,170.975,,168.7,110.9
    TAC 1,168.05,,168.05         Bald Peak,168.7,110.9,170.975,,repeater
    TAC 2,168.2,,168.2           Zone,Slot,Name,RX,RX tone,TX,TX tone,Kind

### Bugs, worst first

**1. Renaming a ticked channel unlocks it with no warning, if another zone has the old name.**

- Input: visitors ZHEAD / `A,1,MAYDAY,153.83,,153.83` / `A,2,`TAC 1 / `B,1,MAYDAY,153.83,,153.83`,
  and host TAC 1. Pick zone A, and tick MAYDAY. Rename zone A's line to CREW MAYDAY. Go to Settle, and
  match the host's numbers.
- Right: README.md says that if a ticked channel is renamed, nothing is planned until the technician
  has checked. The page does that when zone B has no MAYDAY. SPEC.md says that a locked channel is
  never displaced.
- Seen: no notice, and all is settled. The sheet replaces the emergency channel in slot 1 with TAC 1,
  and moves it to slot 2, unlocked. If zone B's MAYDAY is on 154.28 instead, slot 1 can be emptied. If
  the host then has a CREW MAYDAY on 155.34, taking the suggestions overwrites slot 1, and 153.83 is
  gone from the radio.

**2. Correcting a switched-off repeater puts it back on the air with no warning, if both lists have it.**

- Input: both lists are CMD / PEAK. Under Compare, switch off the one Bald Peak that's shown. Then give
  it its TX tone in the host's list: `Bald Peak,168.7,110.9,170.975,103.5,repeater`.
- Right: README.md says that if a switched-off repeater is edited, nothing is planned until she has
  checked. The page does that when only the host lists it.
- Seen: no notice, and Settle says that the crew can talk both ways on every channel. The card gives
  slot 1 as "Host's CMD" with no warning, while the sheet says "Taken to be off the air: Bald Peak".
  That's the only repeater, so the crew is promised a command link that doesn't work.

**3. After matching, adding a line or correcting the number of slots erases a channel of the crew's.**

- Input: visitors CREW / TAC 2, and host TAC 2 / TAC 1. Take the suggestion and match, which gives
  1 TAC 2, 2 TAC 1 and 3 CREW. Then add a forgotten last line to the visitors' list, `WEATHER,162.55`.
- Right: CREW stays in the radio, or the page says that it's being lost. Its line wasn't touched, and
  slot 4 is free. The ticket says that matching loses no channel, and README.md says that giving one up
  is the technician's choice.
- Seen: the sheet, the card and the download have 1 TAC 2, 2 TAC 1 and 3 WEATHER. CREW is overwritten,
  and all is settled. A notice on the screen says only that the plan for slot 3 is left out. It doesn't
  name CREW, and isn't printed. Lowering the slots to 2, in place of adding the line, loses CREW too.
- README.md admits to this only for editing, ticking or putting back a moved channel. Those lose one as
  well. With visitors CREW / TAC 2 / TAC 1 and host TAC 1 / TAC 2, match, and then tick TAC 1, give it
  a note, or put slot 3 back. Each gives TAC 1, TAC 2, TAC 1, with all settled. Putting back gives no
  notice at all, and after a reload there's no Undo.

**4. A note of two lines stops the whole list, if it has a number after a comma.**

- Input: `Name,RX,TX,Remarks` / `TAC 1,168.05,168.05,"Division A` / `Engines 31, 32"` /
  `TAC 2,168.2,168.2`, as a spreadsheet writes a cell with a line break in it.
- Right: two channels. README.md refuses only a quotation mark that runs on over a channel's line, and
  this note is accepted with "31 and 32".
- Seen: no channel is read, and the page says "Line 2: A quotation mark here runs on into the lines
  below. Close it, or remove it." It's closed already. Nothing is lost, but nothing can be planned.

### For the owner to decide

Each follows README.md's rules, and each was tried.

1. **Should a slot that hears a repeater channel only directly settle it?** Visitors
   `MINE,168.7,,168.7,110.9`, and host CMD / PEAK. The slot listens on the repeater's input, so it hears
   only nearby radios. All is settled, and the card has no warning. If CMD is locked, the card says
   "Emergency: 1 MINE".
2. **Should swapped RX and TX pass while the repeater is unlisted,** as it is on any ICS 205? Visitors
   `CMD,168.7,,170.975`, and host CMD. All is settled, though the slot can't use the repeater. The card
   says only "Your own crew can't hear you on this."
3. **Should "Emergency" under Function lock a channel, or at least prompt?** It's only a note, so taking
   the suggestions retuned such a MAYDAY to the host's MAYDAY. Likewise "use tone 110.9" under Remarks
   sets no tone, and the link is shown as working.
4. **Should a planned copy of an emergency channel get the host's number?** It's locked, so matching
   leaves the host's 2, MEDICAL, in slot 3, and puts CREW in slot 2. Neither printout says that "go to
   channel 2" is wrong. The ticket makes no exception for locks, and this slot isn't programmed yet.
5. **Should a blank row in the host's list be reported, now that its numbers are used?** With no Slot
   column, TAC 1 / a blank row / TAC 2 puts TAC 2 in slot 2, though the host may call it 3.
6. **Should putting back one slot of a move be able to cut the last link to a host's locked channel?**
   It can. Settle does then list that channel.
7. **Should the last empty slot be held for a host's locked channel that lacks only its repeater?**
   The suggestion gave it to TAC 1. Once the repeater was assumed, no slot was left.
8. **Should a corrected emergency channel replace its old copy?** After the host's MEDICAL is corrected
   from 155.43 to 155.34, the suggestions leave both locked, and the card says "Emergency: 2 MEDICAL
   (crew only) · 3 MEDICAL". The page and the sheet do point out slot 2.
9. **Should these be reported, and not read silently?**
   - A zone that's named only on a repeater's line, as with a merged cell. The unnumbered channels
     below it join the zone above.
   - A blank first row with no headings, which moves a locked channel from slot 2 to slot 1.
   - `CMD,170.9,151.4,110.9`, which is read as sending on 110.9 MHz.
   - 100 under "RX Tone/NAC" with no Mode column, which talks with an analog 100.0.

### What else was tried, with no bug found

- 750 random jobs with two zones, locks, tones, up to four repeaters, and odd names and notes, run
  through the page and compared with a separate model. That covered the card's links, "all settled",
  the suggestions, matching, locked slots, the other zone, and reading the download back.
- Real pastes of 999 channels a side, and of 5,000 in 125 zones. No step took over 2.2 s, so the slow
  `type` in a page test that was noted earlier isn't something that a user meets.
- A PDF of a full 48-slot radio, from dark mode. Nothing is cut off, though the card takes two pages.
- Files with CR or CRLF, a byte-order mark or semicolons, and one that isn't UTF-8. Odd spellings of
  frequencies, tones and slot counts. Two tabs, matching twice, Undo, Redo and reloading.
