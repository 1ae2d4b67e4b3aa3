# Reviews

These say what was seen at the time. Both bugs have since been fixed. README.md now has rules for
the first review's questions 1 and 2, and the second's question 1.

## 9 January 2027, at dbbd6fa

One bug was found, and hasn't been fixed.

### Bug: an import can enter one object twice, and lose a new one

Choose **New**, and import this file. The budget has one plaque, and costs $11,699.

    Title,Institution,City,Material,Height cm,Width cm,Depth cm,Weight kg,Value,Release date
    Plaque,Mill Museum,Leeds,brass,49,38,8,17,1400000,2027-03-01

Then import the museum's next list, which has a second plaque that hasn't been measured yet.

    Title,Institution,City,Material,Height cm,Width cm,Depth cm,Weight kg,Value,Release date
    Plaque,Mill Museum,Leeds,brass,,,,,,
    Plaque,Mill Museum,Leeds,brass,49,38,8,17,1400000,2027-03-01

**The right answer** is one plaque shipped and one unresolved, still for $11,699. That's what the
page gives if the two rows are swapped. Refusing the file would also do. README.md says that rows
that share a title are told apart "never by their order", and that any doubt refuses the file.
SPEC.md wants every object in exactly one crate or on the unresolved list.

**The page** ships two plaques of 49 × 38 × 8 cm, each insured for $1,400,000. It says "none
unresolved", and the total is $16,991. The new plaque is nowhere. It does warn of a repeated title,
but gives that warning for the right answer too, so nobody would know that anything was wrong.

It also happens with the new row last, if the first plaque's row changes anything. After the first
file, export the list, change "Lying flat" to yes, add the unmeasured plaque at the end, and import
it. There are now two measured plaques, one upright and one flat, for $17,638. Changing the value to
1500000 instead leaves one at each value.

### For the owner to decide

Each of these was seen. They're either deliberate or could be, and the likeliest to hurt come first.

1. **Should an import warn of a number and title that another institution already has?** Export the
   example, rename Thameside Museum under Lenders, and import the export. Its seven objects are
   added again, and the total goes from $164,902 to $233,852. Changing a row's institution likewise
   copies its object, even a booked one. The only sign is the count, as in "Added 7 objects".
2. **Should a row that has fewer cells than there are columns be refused?** A file that was cut off
   in the middle of the Queen Mother head's value changed it from $6,500,000 to $65,000, with no
   warning. The head was then shipped, though it's really over the insurer's limit. A file that's
   cut inside quotes is refused. An unquoted `650,000` before an empty Notes column is read as $650,
   and the page only says that Notes wasn't used.
3. **Should a lone unnumbered row that has no measurements update its namesake?** A row for an ivory
   "Plaque" worth $90,000 was taken for the brass one worth $1,400,000, and overwrote its value.
4. **Should a shipment that has flown still hold the limits?** Once the example's Berlin 1 is
   booked, the insurer's limit can't be lowered to $3,000,000 for later shipments. The only way is
   to cancel the booking, which drops its quotes.
5. **Should a booked object be free to lie flat?** The ticket says to tick "whenever the conservator
   decides". With Berlin 1 booked, the Rattle staff's tick is refused, and again the only way is to
   cancel the whole booking.
6. **Is it worth searching harder before parting a set?** These plaques weigh 10 kg each.
   - Seven of 33×27×15, 37×34×13, 56×33×13, 49×28×6, 44×28×12, 50×28×8 and 55×26×4 cm can be crated
     at 130 kg. A 130 kg limit parts them, and the page says that they weigh 135 kg.
   - Two of 50×40×8 and 30×39×8 cm weigh 41 kg in one crate. A 41 kg limit parts them, at 47 kg.
7. **Is it worth searching for fewer shipments?** Plaques worth $2.5m, $2m, $2m, $1.5m, $1m and $1m
   go in three, for $63,324. Marked as two sets, they go in two, for $56,908.
8. **Two tabs can still lose or repeat work.** Of two saves at the same instant, one was lost with
   no warning, though 20 ms apart both were kept. Saving the door's form after another tab had
   opened a copy of the budget added a second door, with a warning of its number.

README.md says that a tab from before "Travels lying flat" stands every object up when it saves.
That didn't happen. Once the newer page had been opened, the older tab said that it couldn't keep
its changes, and the tick stayed.

### What was tried, and found right

All of it was on the built page, in Chromium.

- 150 drawn budgets of flat and upright objects, under tight limits, were read off the page and
  compared with a separate model of the crates, limits, days, prices, sets and marks to fly apart.
  Each was checked again after a booking with a quote, a tick on a booked object and a reload.
- Numbers with commas and points, dates typed a key at a time, a five-digit year, and shipments
  worth a trillion. Titles and numbers with quotes, formulas and accents, out to CSV and back.
- Replacing a booked budget and getting it back by Undo and from a file, a saved file cut short,
  Ctrl+Z with a form open, and ticks in the list across a search.
- 3,000 objects: loose, in pairs, in one set, and all with one title. No step took over 2 s.
- 130 cities in the budget, the pictures with everything flat, and each screen's width on a phone.
  Printing was only seen in emulation, so its page breaks weren't.

## 9 January 2027, again, at a56a96a

This review looked where the one above didn't. It found one more bug. Neither has been fixed.

### Bug: a limit, rate or share is dropped with no warning if the next click is on another screen

Start from the example, and go to **Terms**. In "Most value in a shipment", type `$3,000,000`.
Without pressing Enter, click **Shipments** to see the result.

**The right answer** is to take the limit, or to say that it wasn't saved. Typed as `3,000,000`, the
same steps give 10 shipments for $145,552, so leaving the field is a way to enter it. After Enter,
the page says "Not saved". A limit that a booking rules out is reported even on the next screen.

**The page** shows no message there. It still plans 7 shipments for $164,902, and five of them are
worth more than $3,000,000. The only sign is the old limit, on the slider and the gauges. Back on
Terms, the field has 5,000,000 again, and no error.

It happened with every entry tried that its field can't read, on Terms and on Lenders:

| Field | Typed | What stays |
|-|-|-|
| Most value in a shipment | `3 000 000` or `3,000,000.00` | $5,000,000 |
| Tallest crate | `150.5` | 160 cm, so the Rattle staff's 156 cm crate is shipped |
| Largest shipment | `7.5` | 10 m³ |
| Premium | `0.5%` | 0.35%, so the total is $164,902, where `0.5` gives $204,179 |
| London's freight for each kg | `$12` | $8.50 |
| Thameside Museum's share of air freight | `50%` or `33.3` | 0%, so Benin City bears it all |

### For the owner to decide

Each of these was seen, and the likeliest to hurt come first.

1. **Should a row with another title and other measurements overwrite the object with its number?**
   With "Drummer (upper half)" in the budget as 13.9, importing "Drummer (lower half)" as 13.9
   replaced it. A bell numbered "n/a" likewise replaced a head numbered "n/a", worth $1,400,000. The
   only sign is "updated 1". README.md gives this rule, but also says that fragments share numbers.
2. **Should "Longest crate" hold when it's less than "Widest crate"?** Set it to 100 cm in the
   example, and the leopards still ship, in crates 108 and 106 cm long. They count as turned on
   their bases, within the width of 200 cm. README.md doesn't say so.
3. **Should picking an institution replace a city that's been typed?** With a National Museum in New
   York and another in Copenhagen, the form always fills in New York, even over "Copenhagen".
4. **Should the unresolved list give each object's number and institution?** It has just the title,
   so 40 objects called "Plaque" can't be told apart on the printed budget.
5. **Should a half-typed day be saved?** Changing "Nothing leaves before" from 30 September to 31
   September saves 3 September. The page says that the date is invalid, but not that it kept another.
6. **Should "-" in the Set column mean no set?** It makes one set of all those rows, so one missing
   height held back three unrelated objects in two cities.

### What was tried, and found right

All of it was on the built page, in Chromium.

- Printing to A4 PDFs: the example with packing lists, dark mode, billions of naira, 45 cities, 130
  objects in one shipment and 40 unresolved. Nothing was cut off in the pages that were looked at.
  A packing list that's longer than a page leaves the heading "Packing lists" on a page of its own.
- Odd shares with quotes, which agree on Lenders, the budget and its CSV. The CSV's columns also
  add up to the totals for 5,000 objects in 90 cities.
- 5,000 objects in 90 cities, cheap in one city, and held back in one set, and 900 shipments on one
  day. No step took over 4 s.
- CSV files in Latin-1 and UTF-16, with a stray quote, decimal commas, a two-digit year or a second
  heading row, which are all refused. Line breaks in names survive the form.
- A tab that's frozen, or left and reached again by Back, while another saves. A form that's open
  while another tab changes its object. Full storage, damaged storage, and JSON that isn't a budget.
- Double clicks on Save and Cancel booking, sorting the list, keeping a slider's terms and undoing
  that, and opening a larger budget while on the Budget screen.
