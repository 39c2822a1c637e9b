# Reviews

## 2027-01-09, at 2994274

Four bugs, each seen in the released page in Chromium. Below, a slash separates a list's lines, there
are 4 slots, and CREW, TAC 1, TAC 2, CMD, PEAK and ZHEAD stand for these:

    CREW,163.7125,,163.7125      CMD,170.975,,168.7,110.9
    TAC 1,168.05,,168.05         Bald Peak,168.7,110.9,170.975,,repeater
    TAC 2,168.2,,168.2           Zone,Slot,Name,RX,RX tone,TX,TX tone,Kind

### Bugs, worst first

**1. Renaming a ticked channel unlocks it with no warning, if another zone has the old name.**

- Input: visitors ZHEAD / `A,1,MAYDAY,153.83,,153.83` / `A,2,`TAC 1 / `B,1,MAYDAY,153.83,,153.83`,
  and host TAC 1. Pick zone A, and tick MAYDAY. Rename zone A's line to CREW MAYDAY. Go to Settle, and
  match the host's numbers.
- Right: README.md says that if a ticked channel is renamed, nothing is planned until the technician
  has checked. The page does that when zone B has no MAYDAY. SPEC.md says that a locked channel is
  never displaced.
- Seen: no notice, and all is settled. The sheet replaces the emergency channel in slot 1 with TAC 1,
  and moves it to slot 2, unlocked. If zone B's MAYDAY is on 154.28 instead, slot 1 can be emptied. If
  the host then has a CREW MAYDAY on 155.34, taking the suggestions overwrites slot 1, and 153.83 is
  gone from the radio.

**2. Correcting a switched-off repeater puts it back on the air with no warning, if both lists have it.**

- Input: both lists are CMD / PEAK. Under Compare, switch off the one Bald Peak that's shown. Then give
  it its TX tone in the host's list: `Bald Peak,168.7,110.9,170.975,103.5,repeater`.
- Right: README.md says that if a switched-off repeater is edited, nothing is planned until she has
  checked. The page does that when only the host lists it.
- Seen: no notice, and Settle says that the crew can talk both ways on every channel. The card gives
  slot 1 as "Host's CMD" with no warning, while the sheet says "Taken to be off the air: Bald Peak".
  That's the only repeater, so the crew is promised a command link that doesn't work.

**3. After matching, adding a line or correcting the number of slots erases a channel of the crew's.**

- Input: visitors CREW / TAC 2, and host TAC 2 / TAC 1. Take the suggestion and match, which gives
  1 TAC 2, 2 TAC 1 and 3 CREW. Then add a forgotten last line to the visitors' list, `WEATHER,162.55`.
- Right: CREW stays in the radio, or the page says that it's being lost. Its line wasn't touched, and
  slot 4 is free. The ticket says that matching loses no channel, and README.md says that giving one up
  is the technician's choice.
- Seen: the sheet, the card and the download have 1 TAC 2, 2 TAC 1 and 3 WEATHER. CREW is overwritten,
  and all is settled. A notice on the screen says only that the plan for slot 3 is left out. It doesn't
  name CREW, and isn't printed. Lowering the slots to 2, in place of adding the line, loses CREW too.
- README.md admits to this only for editing, ticking or putting back a moved channel. Those lose one as
  well. With visitors CREW / TAC 2 / TAC 1 and host TAC 1 / TAC 2, match, and then tick TAC 1, give it
  a note, or put slot 3 back. Each gives TAC 1, TAC 2, TAC 1, with all settled. Putting back gives no
  notice at all, and after a reload there's no Undo.

**4. A note of two lines stops the whole list, if it has a number after a comma.**

- Input: `Name,RX,TX,Remarks` / `TAC 1,168.05,168.05,"Division A` / `Engines 31, 32"` /
  `TAC 2,168.2,168.2`, as a spreadsheet writes a cell with a line break in it.
- Right: two channels. README.md refuses only a quotation mark that runs on over a channel's line, and
  this note is accepted with "31 and 32".
- Seen: no channel is read, and the page says "Line 2: A quotation mark here runs on into the lines
  below. Close it, or remove it." It's closed already. Nothing is lost, but nothing can be planned.

### For the owner to decide

Each follows README.md's rules, and each was tried.

1. **Should a slot that hears a repeater channel only directly settle it?** Visitors
   `MINE,168.7,,168.7,110.9`, and host CMD / PEAK. The slot listens on the repeater's input, so it hears
   only nearby radios. All is settled, and the card has no warning. If CMD is locked, the card says
   "Emergency: 1 MINE".
2. **Should swapped RX and TX pass while the repeater is unlisted,** as it is on any ICS 205? Visitors
   `CMD,168.7,,170.975`, and host CMD. All is settled, though the slot can't use the repeater. The card
   says only "Your own crew can't hear you on this."
3. **Should "Emergency" under Function lock a channel, or at least prompt?** It's only a note, so taking
   the suggestions retuned such a MAYDAY to the host's MAYDAY. Likewise "use tone 110.9" under Remarks
   sets no tone, and the link is shown as working.
4. **Should a planned copy of an emergency channel get the host's number?** It's locked, so matching
   leaves the host's 2, MEDICAL, in slot 3, and puts CREW in slot 2. Neither printout says that "go to
   channel 2" is wrong. The ticket makes no exception for locks, and this slot isn't programmed yet.
5. **Should a blank row in the host's list be reported, now that its numbers are used?** With no Slot
   column, TAC 1 / a blank row / TAC 2 puts TAC 2 in slot 2, though the host may call it 3.
6. **Should putting back one slot of a move be able to cut the last link to a host's locked channel?**
   It can. Settle does then list that channel.
7. **Should the last empty slot be held for a host's locked channel that lacks only its repeater?**
   The suggestion gave it to TAC 1. Once the repeater was assumed, no slot was left.
8. **Should a corrected emergency channel replace its old copy?** After the host's MEDICAL is corrected
   from 155.43 to 155.34, the suggestions leave both locked, and the card says "Emergency: 2 MEDICAL
   (crew only) · 3 MEDICAL". The page and the sheet do point out slot 2.
9. **Should these be reported, and not read silently?**
   - A zone that's named only on a repeater's line, as with a merged cell. The unnumbered channels
     below it join the zone above.
   - A blank first row with no headings, which moves a locked channel from slot 2 to slot 1.
   - `CMD,170.9,151.4,110.9`, which is read as sending on 110.9 MHz.
   - 100 under "RX Tone/NAC" with no Mode column, which talks with an analog 100.0.

### What else was tried, with no bug found

- 750 random jobs with two zones, locks, tones, up to four repeaters, and odd names and notes, run
  through the page and compared with a separate model. That covered the card's links, "all settled",
  the suggestions, matching, locked slots, the other zone, and reading the download back.
- Real pastes of 999 channels a side, and of 5,000 in 125 zones. No step took over 2.2 s, so the slow
  `type` in a page test that was noted earlier isn't something that a user meets.
- A PDF of a full 48-slot radio, from dark mode. Nothing is cut off, though the card takes two pages.
- Files with CR or CRLF, a byte-order mark or semicolons, and one that isn't UTF-8. Odd spellings of
  frequencies, tones and slot counts. Two tabs, matching twice, Undo, Redo and reloading.

## 2027-01-09, second review, at fb62ae8

Three more bugs, each seen in the released page in Chromium. The code is the same as above, so those
four are still open. The shorthand is the same too, with 4 slots, and these as well:

    NORTH   CMD N,170.975,,168.7,110.9,,North flank
    SOUTH   CMD S,170.975,,168.7,123.0,,South flank
    OWL     Owl Ridge,168.7,123.0,170.975,,repeater

### Bugs, worst first

**1. After a repeater is assumed, a tone that's added to the host's channel never reaches the radio.**

- Input: visitors CREW, and host `CMD,170.975,,168.7`, as on an ICS 205 whose tone isn't filled in yet.
  Under Settle, assume a repeater, and take the suggestion. Then add the tone to the host's line, to
  give `CMD,170.975,,168.7,110.9`.
- Right: slot 2 is shown as one way, and Settle suggests TX tone 110.9, or the page asks her to check
  the assumption. She said only that a repeater is there, and not that it needs no tone. The same
  clicks on the corrected list do give 110.9. SPEC.md counts a link only if the required tones work.
- Seen: no notice, and all is settled. The sheet says to program slot 2 with no TX tone, so the crew
  can't open the command repeater. The card says "Host's CMD", and "Emergency: 2 CMD" if the host's is
  locked. Both printouts call the repeater unconfirmed, but in the same words as for the right plan.
- Adding PEAK to the host's list, which says outright that 110.9 is required, changes nothing. Only
  removing the assumed repeater under Compare shows the fault.
- Likewise, with both lists CMD, assume a repeater, list PEAK, and switch it off. All is still settled,
  and the card promises the link, while the sheet says "Taken to be off the air: Bald Peak".

**2. The card can give a channel another channel's use.**

- Input: visitors SOUTH / NORTH, and host NORTH / SOUTH / PEAK / OWL. These are two repeaters on one
  pair of frequencies, chosen by tone. Go to Print.
- Right: slot 1, CMD S, is for "South flank". Both lists say so, for that name and those settings.
- Seen: the card says "North flank" under both slots, which points a crew in the north to the south's
  repeater.
- It happens to the page's own copies too. Take visitors CREW, and host
  `DIR,170.975,,170.975,,,Only if the repeater is down` / `CMD,170.975,,168.7,110.9,,Incident command` /
  PEAK. After the suggestion, the card says "2 CMD, Only if the repeater is down". With host
  `SUPPLY,155.34,,155.34,156.7,,Food orders` / `MEDICAL,155.34,156.7,155.34,156.7,locked,Medevac`, it
  says "2 MEDICAL, Food orders".

**3. Some ditto marks under Zone start a zone, so the sheet overwrites a locked channel.**

- Input: visitors `Zone,Name,RX,RX tone,TX,TX tone,Kind` / `A,`CREW / `'',MAYDAY,153.83,,153.83,,locked`,
  and host TAC 1. The mark is two apostrophes. Unicode's own ditto mark, `〃`, does the same. Pick zone
  A, and take the suggestions.
- Right: README.md says that a zone cell that looks like a ditto mark is reported, as `"` and `”` are.
- Seen: no line is reported. The sheet says to add TAC 1 in slot 2, which "Was Empty", though MAYDAY is
  there. MAYDAY is copied to slot 4. The only sign is an extra zone, named `''`, in the preview and the
  picker, and in Settle's line for the copy.

### For the owner to decide

Each follows README.md's rules, or the ticket's, and each was tried.

1. **Should one repeater's tone settle another's channel?** With visitors CREW, and the host of bug 2,
   the suggestions add only CMD N, and all is settled with two slots empty. The crew can't open Owl
   Ridge, and nothing says so. If the south's channel is locked, the card gives the north's slot as the
   emergency one.
2. **Should matching prefer the channel with the host's own tones?** With visitors CREW / SOUTH / NORTH
   and that host, it gives 1 CMD S and 2 CMD N, the reverse of the host's. With SOUTH / NORTH, the button
   is disabled. So "go to channel 1" picks the wrong repeater.
3. **Should a link that rests on a repeater in the visitors' list say so?** Visitors
   `CMD,170.975,,168.7,100.0` / `Home Hill,168.7,100.0,170.975,,repeater`, and host CMD / PEAK. All is
   settled, and neither printout names Home Hill. At the fire, the crew's tone opens nothing.
4. **Should a suggestion overwrite the crew's own net while slots are empty?** Visitors
   `CREW,163.7125,156.7,163.7125,156.7`, and host `LOGS,163.7125,110.9,163.7125,110.9`. The suggestion
   replaces CREW, with three slots free. Settle and the sheet do say what's replaced.
5. **How should two host channels with one name be told apart?** Visitors `TAC,168.05,,168.05`, and host
   ZHEAD / `North,1,TAC,168.05,,168.05` / `South,1,TAC,168.2,,168.2`. With the second marked as not
   needed, the card says "Host's TAC", "This doesn't reach the host's TAC" and "You can't talk on the
   host's: TAC". Neither Settle nor the printouts give the host's zone.
6. **Should "HOME" be put on a channel that has the host's frequency?** If the host lists
   `AIR GUARD,168.625,,,,locked` with no TX, the suggestion renames the crew's unlocked
   `AIR GUARD,168.625,,168.625,110.9` to HOME AIR GUARD.
7. **Should these be reported, and not split a zone?** Each gives the sheet of bug 3.
   - A zone cell of `-`.
   - "Zone 1" written once with two spaces. The picker then has two entries that look the same.
   - A Group column that holds "Operations" and "Safety". README.md admits to this one.
8. **Should there be a way back after a file replaces a list?** Paste the visitors' list and then the
   host's, open a CSV for the visitors, and press Ctrl+Z in their box. The old list doesn't come back.
   Chromium undoes the last paste, which empties the *host's* list, and that's saved. Redo brings it
   back only until she leaves Lists.
9. **Do these small things matter?**
   - A tab-separated note such as `"Big Red" crew` stops the whole list.
   - "168.0500 N" with a no-break space is refused, by a message in which it looks right.
   - A line with 88.5 under Unused is refused, though README.md says that the column is passed over.
   - Two neighboring names in Arabic or Hebrew are reordered on the card's emergency line, so that the
     first one's slot number stands beside the second.

### What else was tried, with no bug found

- 216 random sessions of 40 steps, which mixed edits to both lists, zones, ticks, repeaters, the slot's
  form, the slot menus, matching, Undo and Redo. Nothing panicked, and 395 reloads along the way showed
  the same page, apart from an open menu. In the 195 that ended with a sheet, making its changes to the
  arrived radio gave the finished list and the download.
- Radios of 128, 300 and 999 slots. The sheet, the card and the download have every row.
- Full or blocked storage, both of which the page reports. Reloading straight after typing, double
  clicks, and slot and zone counts that are invalid or huge.
- An ICS 205 with line breaks in its headings, headings that are repeated, notes with semicolons or
  bars, NUL, markup in a name, and a UTF-16 file.
- Long names in the print layout at A4's width, and each step at a phone's width.
