# Reviews

## 9 January 2027, at dbbd6fa

One bug was found, and hasn't been fixed.

### Bug: an import can enter one object twice, and lose a new one

Choose **New**, and import this file. The budget has one plaque, and costs $11,699.

    Title,Institution,City,Material,Height cm,Width cm,Depth cm,Weight kg,Value,Release date
    Plaque,Mill Museum,Leeds,brass,49,38,8,17,1400000,2027-03-01

Then import the museum's next list, which has a second plaque that hasn't been measured yet.

    Title,Institution,City,Material,Height cm,Width cm,Depth cm,Weight kg,Value,Release date
    Plaque,Mill Museum,Leeds,brass,,,,,,
    Plaque,Mill Museum,Leeds,brass,49,38,8,17,1400000,2027-03-01

**The right answer** is one plaque shipped and one unresolved, still for $11,699. That's what the
page gives if the two rows are swapped. Refusing the file would also do. README.md says that rows
that share a title are told apart "never by their order", and that any doubt refuses the file.
SPEC.md wants every object in exactly one crate or on the unresolved list.

**The page** ships two plaques of 49 × 38 × 8 cm, each insured for $1,400,000. It says "none
unresolved", and the total is $16,991. The new plaque is nowhere. It does warn of a repeated title,
but gives that warning for the right answer too, so nobody would know that anything was wrong.

It also happens with the new row last, if the first plaque's row changes anything. After the first
file, export the list, change "Lying flat" to yes, add the unmeasured plaque at the end, and import
it. There are now two measured plaques, one upright and one flat, for $17,638. Changing the value to
1500000 instead leaves one at each value.

### For the owner to decide

Each of these was seen. They're either deliberate or could be, and the likeliest to hurt come first.

1. **Should an import warn of a number and title that another institution already has?** Export the
   example, rename Thameside Museum under Lenders, and import the export. Its seven objects are
   added again, and the total goes from $164,902 to $233,852. Changing a row's institution likewise
   copies its object, even a booked one. The only sign is the count, as in "Added 7 objects".
2. **Should a row that has fewer cells than there are columns be refused?** A file that was cut off
   in the middle of the Queen Mother head's value changed it from $6,500,000 to $65,000, with no
   warning. The head was then shipped, though it's really over the insurer's limit. A file that's
   cut inside quotes is refused. An unquoted `650,000` before an empty Notes column is read as $650,
   and the page only says that Notes wasn't used.
3. **Should a lone unnumbered row that has no measurements update its namesake?** A row for an ivory
   "Plaque" worth $90,000 was taken for the brass one worth $1,400,000, and overwrote its value.
4. **Should a shipment that has flown still hold the limits?** Once the example's Berlin 1 is
   booked, the insurer's limit can't be lowered to $3,000,000 for later shipments. The only way is
   to cancel the booking, which drops its quotes.
5. **Should a booked object be free to lie flat?** The ticket says to tick "whenever the conservator
   decides". With Berlin 1 booked, the Rattle staff's tick is refused, and again the only way is to
   cancel the whole booking.
6. **Is it worth searching harder before parting a set?** These plaques weigh 10 kg each.
   - Seven of 33×27×15, 37×34×13, 56×33×13, 49×28×6, 44×28×12, 50×28×8 and 55×26×4 cm can be crated
     at 130 kg. A 130 kg limit parts them, and the page says that they weigh 135 kg.
   - Two of 50×40×8 and 30×39×8 cm weigh 41 kg in one crate. A 41 kg limit parts them, at 47 kg.
7. **Is it worth searching for fewer shipments?** Plaques worth $2.5m, $2m, $2m, $1.5m, $1m and $1m
   go in three, for $63,324. Marked as two sets, they go in two, for $56,908.
8. **Two tabs can still lose or repeat work.** Of two saves at the same instant, one was lost with
   no warning, though 20 ms apart both were kept. Saving the door's form after another tab had
   opened a copy of the budget added a second door, with a warning of its number.

README.md says that a tab from before "Travels lying flat" stands every object up when it saves.
That didn't happen. Once the newer page had been opened, the older tab said that it couldn't keep
its changes, and the tick stayed.

### What was tried, and found right

All of it was on the built page, in Chromium.

- 150 drawn budgets of flat and upright objects, under tight limits, were read off the page and
  compared with a separate model of the crates, limits, days, prices, sets and marks to fly apart.
  Each was checked again after a booking with a quote, a tick on a booked object and a reload.
- Numbers with commas and points, dates typed a key at a time, a five-digit year, and shipments
  worth a trillion. Titles and numbers with quotes, formulas and accents, out to CSV and back.
- Replacing a booked budget and getting it back by Undo and from a file, a saved file cut short,
  Ctrl+Z with a form open, and ticks in the list across a search.
- 3,000 objects: loose, in pairs, in one set, and all with one title. No step took over 2 s.
- 130 cities in the budget, the pictures with everything flat, and each screen's width on a phone.
  Printing was only seen in emulation, so its page breaks weren't.
