# Reviews

## 2027-01-08, at 0a30743

I drove the built page in Chromium, with a clock that I could set. Unless it says otherwise, each case starts on an empty My desk on Monday at 9:00.

These went as they should:

- Pausing, a colleague's wait, reopening, a lower priority after a miss and a correction, against sums done by hand.
- Declining a deletion by button and by Escape, a double click, Enter twice, and deleting the last row of a filtered Record.
- Deleting while another tab holds that card, drags another, or is away and comes Back.
- Leaving the page or killing the browser just after a deletion on My desk. The ticket stayed deleted, and its words left both local storage and IndexedDB.
- Odd zones, dates and promises, half-typed times, and markup in a subject.
- Size. With 5,000 solved tickets and 20 open, the page loads in 0.7 s and deletes in 0.3 s. With 1,000 open, that's 2.3 s and 1 s.

I found no wrong count of minutes.

### Bugs, worst first

1. **A full desk refuses the deletions that would free it.**
   - Input: a desk that just fits in storage. Mine had 6,886 solved tickets and 20 in New, saved on Monday at 9:30 (5,228,970 characters, made by copying two real tickets). Open it on Tuesday at 9:00, when those 20 have missed their reply. Wait ten seconds, and delete any ticket.
   - Right: it's deleted. README.md says "Deleting a ticket frees its room", the page has no other way to make room, and the saved desk would be smaller without it.
   - Seen: with nothing changed by me, the page warns of unsaved changes. Deleting a solved or an open ticket gives "wasn't deleted, since that couldn't be saved… or this tab needs reloading". After a reload it's the same. It only worked when I deleted straight after loading, before the warning came.
   - Also seen on a small desk with storage full: add two tickets that can't be saved, and deleting an older one is refused.
2. **The CSV has no byte-order mark, which Excel needs for names that aren't ASCII.**
   - Input: a ticket from "Müller", and Download CSV.
   - Right: a file that a spreadsheet shows as "Müller". `stet doc csv.Writer.for_people` says that Excel gets such letters wrong without the mark.
   - Seen: UTF-8 that starts with `number,`. Read as Western European text, it has "MÃ¼ller". I checked the bytes, and had no Excel to open it in.
3. **A correction can't be dated in the second of the hours that repeat when the clocks go back.**
   - Input: a device in New York. Add a ticket on November 7, 2027 at 1:35 AM EST, the second 1:35. At 1:50, correct it with a reply for 1:40.
   - Right: it's accepted, since 1:40 is "from the ticket's arrival up to now".
   - Seen: "Entry 1 is before the ticket arrived, on Sun, Nov 7, 1:35 AM."
4. **A half-written note outlives a reset, and turns up on another ticket.**
   - Input: on the practice desk, add a ticket (#113), type a note without adding it, close the card and reset the desk. Add a different ticket, and open it.
   - Right: its note is empty. The reset started a new desk, and the first ticket is gone.
   - Seen: it has the first ticket's note. If no ticket is added, the browser asks before leaving, over a note that can't be reached.
5. **Record can't find a number as it shows it.**
   - Input: add #101 and #102, and search Record for "#102".
   - Right: that ticket, whose row reads "#102". The board's search takes that form.
   - Seen: no rows. "102" finds it.
6. **A subject can turn the deletion's warning backwards.**
   - Input: a subject with U+202E (right-to-left override) in it, as pasted spam can have. Press Delete ticket.
   - Right: the page's own words can be read, including "There's no Undo."
   - Seen: all that follows the mark is mirrored, as in "on s'erehT .sessim yna dna seton sti htiw gnola".

### Gaps for the owner to decide

README.md names the first four. Each goes against one of the ticket's "Must hold" rules, or loses work.

- **Two tabs that save together lose a change, with no warning.** I deleted a ticket in one and logged a reply in the other. Both showed their toast, and then the deleted ticket was back or the reply was gone. README.md said "a few milliseconds". With 5,000 tickets it happened at up to 100 ms apart in both runs, and once at 400 ms. With 1,000 it happened at up to 100 ms in one run, and not at 50 ms in the other.
- **A tab with unsaved changes can't save again once another tab has saved.** With storage full, I added #104, made room in a second tab, and added #105 in the first. It still said "storage is full… Each change tries again". The second tab gave #104 to another ticket, and a reload lost the first tab's two.
- **An earlier version isn't safe after a deletion.** A tab left open on it shows new tickets as added, but can't save them, and blames full storage. After a rollback, My desk is empty, and adding a ticket replaces it with a new #101. Returning to this version doesn't bring the old desk back.
- **Killing the browser brings back a ticket that was just deleted from the practice desk.**
- **Changing one ticket's priority ends another's Undo.** Log a reply to #101, and make #102 High: the toast goes at once. Deleting or correcting #102 leaves it.

### What's called proved

In a scratch copy I planted these slips together, and `stet prove` still passed. README.md now says that these parts aren't proved.

- A late move always goes to Solved. A late entry has the wrong time of logging, has no reason, and comes first in its minute.
- A recount is given none of the desk's earlier hours.
- Record's second total takes the other clock's withdrawn misses.
- Saving the misses moves every ticket's saved time up to now. All 186 tests pass with this one too.
- Saving the misses also deletes #101, with no question.
- The week's pins are grouped by the wrong places.

## 2027-01-08, second review, at 3ee71f4

The code hasn't changed since the review above, so its findings stand, and I looked elsewhere. I drove the released page in Chromium, with a clock that I could set. Unless it says otherwise, each case starts on an empty My desk on Monday, January 11, 2027 at 9:00.

These went as they should:

- 2,025 random steps through the page's own forms and buttons, against a minute-by-minute model that I wrote from README.md. They mixed backdating, moves, priorities, Undo, corrections, deletions, reloads, and new hours, holidays and promises. The eleven zones included some that shift at midnight or by half an hour, and the model used the browser's offsets. Record's rows, the cards' coming expiries and the order of unsolved cards all agreed.
- Dragging by mouse, keys and touch, with Escape or a new minute in mid-drag.
- A double click or a held Enter on Log reply and on a holiday's Remove. Neither reaches the row that takes its place.
- Decimal commas in a promise, odd characters in a subject, searching without accents, and formulas and quotes in the CSV.
- All 66 rows of a paged Record in the CSV, a ticket left running for a year, and storage turned off.
- Adding a ticket to each of the tests' three earlier desks, as they are and grown to 2.9 MB.

I too found no wrong count of minutes, given the right zone.

### Bugs, worst first

1. **A large desk from before corrections can't save a new ticket or a deletion, though storage isn't full.**
   - Input: such a desk with 7,000 solved tickets. That's 4,199,631 characters, about four fifths of what the browser holds. I made it by copying one real ticket, in the form that desk_before_corrections.json has. Open it, and delete a ticket or add one.
   - Right: the deletion goes through, and the desk can be used. TICKET.md says "Desks that were saved earlier still open, and take deletions too", and README.md that "Deleting a ticket frees its room".
   - Seen: it opens with no warning. Each deletion gives "wasn't deleted, since that couldn't be saved", and a new ticket brings the warning of unsaved changes and is gone after a reload. Unlike bug 1 above, no miss is involved, and deleting straight after loading doesn't help, so I found no way out.
   - With 6,500 tickets the deletion works, but takes the saved desk from 3,899,631 characters to 5,127,370, which is nearly full.
2. **The time zone "BST" is taken as Bangladesh, and brings misses that never happened.**
   - Input: a device in London, on Monday, July 12, 2027. Type "BST" as the time zone, and save. Add an Urgent ticket at 2:00 PM London time, and look on Tuesday at 9:00 AM.
   - Right: "BST" is refused, as "London" and "UTC+2" are, or the page says which place it took. In London that ticket has used 3 of its solution's 4 hours.
   - Seen: "The new hours apply from now on", and the field still reads "BST". The only sign is that the page's clock is five hours ahead. Monday afternoon is excused, and Tuesday counts from 4:00 AM, so the ticket has "Missed solution", at 1h over. That stays once the zone is put right.
   - Likewise "AST" is Alaska, and not Atlantic time.
3. **Where the desk's zone isn't the device's, a refusal gives a time that contradicts it.**
   - Input: a device in New York, and a desk in America/Chicago. Add a ticket at 10:00 AM by the device. Later, correct it with a reply for 9:30 AM.
   - Right: it's refused, with the arrival as 10:00 AM or with its zone named, since the form asks for "this device's time".
   - Seen: "Entry 1 is before the ticket arrived, on Mon, Jan 11, 9:00 AM", under a field that reads 9:30 AM. A reply typed as 1:30 PM is then listed at 12:30 PM, and neither the card nor the question names a zone.
4. **On a phone, the opening hours don't show AM or PM.**
   - Input: Hours & promises, 375 pixels wide, in Chromium's phone emulation with US English. I had no real phone.
   - Right: "09:00 AM" and "05:00 PM" can be read, as they can on a wide screen.
   - Seen: all fourteen fields are cut off partway through the A or the P.

### Gaps for the owner to decide

README.md gives the rules behind the first, third and fifth, and names none of the others.

- **A wrong first reply can never be put right once Undo has gone, and it counts as kept.** I moved a ticket to Solved by mistake, let the toast go, and moved it back to New. A day later, with nobody having replied, Record had "Kept, 0m against 4h". The same goes for a correction with the wrong day. On Tuesday I logged a reply for Monday at 10:00, which withdrew a true miss, and a second correction for Tuesday at 10:00 left it "Kept". The only cure is to delete the ticket and enter it again.
- **Letting go of a card outside the board still moves it,** which makes that slip easy. Dropped on the "New ticket" button, it was solved, and dropped on the blank page below the columns, it went to Waiting on the customer. Both counted as a first reply. Escape does cancel a drag.
- **A device's clock that was briefly ahead gives false figures, both ways.** I added an Urgent ticket with the clock a month ahead, put the clock right, and solved the ticket two weeks later. Record has both promises "Kept" in 0m, and solving it ends the warning. Six idle seconds with the clock a month ahead gave another ticket two misses, and its correction was refused. One change with the clock a year ahead stopped an older ticket's clocks for that year, and a solved one, when reopened, was dated a year ahead too.
- **A reload can change desks.** With My desk in one tab, choose the practice desk in another, and reload the first. It's now on the practice desk, where a real ticket could be added, and later lost to a reset.
- **A click beside the opened card throws away a half-written correction,** with no question. Leaving the page asks first, and the new ticket's form ignores such a click.
- **A damaged desk that fills over half of storage blocks My desk.** I cut three characters off a saved desk of 3.1 MB. The page says that it will be "set aside" if the empty one is used, but it isn't, and each new ticket is warned of as unsaved and lost at a reload. Its text is kept. At 1.5 MB it's set aside as promised.
