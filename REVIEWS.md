# Reviews

## 2027-01-08, at 0a30743

I drove the built page in Chromium, with a clock that I could set. Unless it says otherwise, each case starts on an empty My desk on Monday at 9:00.

These went as they should:

- Pausing, a colleague's wait, reopening, a lower priority after a miss and a correction, against sums done by hand.
- Declining a deletion by button and by Escape, a double click, Enter twice, and deleting the last row of a filtered Record.
- Deleting while another tab holds that card, drags another, or is away and comes Back.
- Leaving the page or killing the browser just after a deletion on My desk. The ticket stayed deleted, and its words left both local storage and IndexedDB.
- Odd zones, dates and promises, half-typed times, and markup in a subject.
- Size. With 5,000 solved tickets and 20 open, the page loads in 0.7 s and deletes in 0.3 s. With 1,000 open, that's 2.3 s and 1 s.

I found no wrong count of minutes.

### Bugs, worst first

1. **A full desk refuses the deletions that would free it.**
   - Input: a desk that just fits in storage. Mine had 6,886 solved tickets and 20 in New, saved on Monday at 9:30 (5,228,970 characters, made by copying two real tickets). Open it on Tuesday at 9:00, when those 20 have missed their reply. Wait ten seconds, and delete any ticket.
   - Right: it's deleted. README.md says "Deleting a ticket frees its room", the page has no other way to make room, and the saved desk would be smaller without it.
   - Seen: with nothing changed by me, the page warns of unsaved changes. Deleting a solved or an open ticket gives "wasn't deleted, since that couldn't be saved… or this tab needs reloading". After a reload it's the same. It only worked when I deleted straight after loading, before the warning came.
   - Also seen on a small desk with storage full: add two tickets that can't be saved, and deleting an older one is refused.
2. **The CSV has no byte-order mark, which Excel needs for names that aren't ASCII.**
   - Input: a ticket from "Müller", and Download CSV.
   - Right: a file that a spreadsheet shows as "Müller". `stet doc csv.Writer.for_people` says that Excel gets such letters wrong without the mark.
   - Seen: UTF-8 that starts with `number,`. Read as Western European text, it has "MÃ¼ller". I checked the bytes, and had no Excel to open it in.
3. **A correction can't be dated in the second of the hours that repeat when the clocks go back.**
   - Input: a device in New York. Add a ticket on November 7, 2027 at 1:35 AM EST, the second 1:35. At 1:50, correct it with a reply for 1:40.
   - Right: it's accepted, since 1:40 is "from the ticket's arrival up to now".
   - Seen: "Entry 1 is before the ticket arrived, on Sun, Nov 7, 1:35 AM."
4. **A half-written note outlives a reset, and turns up on another ticket.**
   - Input: on the practice desk, add a ticket (#113), type a note without adding it, close the card and reset the desk. Add a different ticket, and open it.
   - Right: its note is empty. The reset started a new desk, and the first ticket is gone.
   - Seen: it has the first ticket's note. If no ticket is added, the browser asks before leaving, over a note that can't be reached.
5. **Record can't find a number as it shows it.**
   - Input: add #101 and #102, and search Record for "#102".
   - Right: that ticket, whose row reads "#102". The board's search takes that form.
   - Seen: no rows. "102" finds it.
6. **A subject can turn the deletion's warning backwards.**
   - Input: a subject with U+202E (right-to-left override) in it, as pasted spam can have. Press Delete ticket.
   - Right: the page's own words can be read, including "There's no Undo."
   - Seen: all that follows the mark is mirrored, as in "on s'erehT .sessim yna dna seton sti htiw gnola".

### Gaps for the owner to decide

README.md names the first four. Each goes against one of the ticket's "Must hold" rules, or loses work.

- **Two tabs that save together lose a change, with no warning.** I deleted a ticket in one and logged a reply in the other. Both showed their toast, and then the deleted ticket was back or the reply was gone. README.md said "a few milliseconds". With 5,000 tickets it happened at up to 100 ms apart in both runs, and once at 400 ms. With 1,000 it happened at up to 100 ms in one run, and not at 50 ms in the other.
- **A tab with unsaved changes can't save again once another tab has saved.** With storage full, I added #104, made room in a second tab, and added #105 in the first. It still said "storage is full… Each change tries again". The second tab gave #104 to another ticket, and a reload lost the first tab's two.
- **An earlier version isn't safe after a deletion.** A tab left open on it shows new tickets as added, but can't save them, and blames full storage. After a rollback, My desk is empty, and adding a ticket replaces it with a new #101. Returning to this version doesn't bring the old desk back.
- **Killing the browser brings back a ticket that was just deleted from the practice desk.**
- **Changing one ticket's priority ends another's Undo.** Log a reply to #101, and make #102 High: the toast goes at once. Deleting or correcting #102 leaves it.

### What's called proved

In a scratch copy I planted these slips together, and `stet prove` still passed. README.md now says that these parts aren't proved.

- A late move always goes to Solved. A late entry has the wrong time of logging, has no reason, and comes first in its minute.
- A recount is given none of the desk's earlier hours.
- Record's second total takes the other clock's withdrawn misses.
- Saving the misses moves every ticket's saved time up to now. All 186 tests pass with this one too.
- Saving the misses also deletes #101, with no question.
- The week's pins are grouped by the wrong places.
