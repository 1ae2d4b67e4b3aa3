# Cost of Bringing Them Home

This page is for a team in Benin City that's budgeting the return of artworks from museums abroad.
You give it each object's measurements, insured value and release date. It sizes padded crates,
groups them into shipments within the insurer's and the carrier's limits, and adds couriers, permits
and handling. It then prints a budget by lending city, which shows what each institution has agreed
to bear.

It runs in the browser, with no server. It's written in Stet, whose pages are experimental, and has
only been tried in Chromium.

## From a list of objects to a printed budget

Run `stet run --watch`, which needs Node 22.15 or later, and open http://127.0.0.1:8080. Save these
four lines as objects.csv.

```csv
Title,Institution,City,Set,Material,Height cm,Width cm,Depth cm,Weight kg,Value,Release date
Warrior plaque,Mill Museum,Leeds,Pillar,brass,49,38,8,17,1400000,2027-03-01
Mudfish plaque,Mill Museum,Leeds,Pillar,brass,47,36,7,15,900000,2027-04-12
Altar tusk,Abbey Museum,Ghent,,ivory,44,176,14,27,1250000,2027-06-14
```

1. The page opens on an invented example, so choose **Start your own budget**.
2. On **Objects**, choose **Import CSV**, and pick the file. You could also add objects by hand, and
   tick those that belong together. Here the two plaques do, since they're in one set.
3. On **Lenders**, choose **Bears all** beside Abbey Museum. Each city's rates are here too.
4. Leave **Terms** as it is for now. Its limits and rates are placeholders, and not quotations.
5. **Shipments** shows what leaves when. The plaques share a crate, which leaves on 26 April 2027.
6. On **Budget**, choose **Print**. You can add packing lists, or download it as CSV.

The total is **$27,816**, and the budget begins with this table.

| City | For | Amount | Lenders bear | Benin City bears |
|-|-|-|-|-|
| Leeds | 2 objects in 1 shipment | $15,210 | $0 | $15,210 |
| Ghent | 1 object in 1 shipment | $12,606 | $12,606 | $0 |
| Total | 3 objects in 2 shipments | $27,816 | $12,606 | $15,210 |

## What's proved

`stet prove` proves these for every input. They're about what the page works out, and not how it's
shown, and they say nothing of a calculation that stops with an error.

Of every plan, in [plan.stet](site/src/rules/plan.stet):

- Every object in the list appears exactly once, in a crate or on the unresolved list.
- No shipment is over the insurer's limit, and no crate or shipment is over the carrier's limits.
- Each object leaves from its institution's city, and never before it's released.
- An unbooked shipment leaves on the day that its last object is ready. None of its objects waits
  longer than the longest wait, counted from when the last of its set in that shipment is ready.
- An object is only unresolved if it has details missing, or another in its set has, or it breaks a
  limit by itself. The reason that's recorded is true of it.
- A set with no booked object is in one shipment, or is all unresolved, or has a reason for being
  parted. A reason is a limit that the set's own objects break as the page has crated them, with the
  right figure. None is recorded for objects that all travel in one shipment.
- Each object has a slot of its own, sized for the way up that it travels, with full foam on all six
  sides. That's the foam that it was booked with, or else that the terms give its material.
- A crate holds one institution's objects, and is just large enough for their slots side by side.
  Its size and weight follow from its walls, skids, foam and objects. Unless it's booked, it has no
  more objects than the terms allow, and is no bulkier or heavier than a crate for each.
- Each booking has one shipment, with the booked day, objects and crates, in the booked order and at
  the booked sizes and weights.

For a booked shipment, these hold because its booking is checked each time that the plan is made.
The planner would stop sooner than show one that's broken.

Of the budget, in [budget.stet](site/src/rules/budget.stet) and
[flights.stet](site/src/rules/flights.stet):

- Each shipment is billed once, under its own city. A city's total is the sum of its shipments'
  bills, and the budget's total is the sum of those.
- An institution is only charged for a shipment that has one of its crates. Its line for a cost is
  what the bills charge it. It bears its agreed share, rounded down, and Benin City bears the rest.
- The institutions' parts of a quote add up to exactly that quote.
- A booked shipment has its booking's number, and no unbooked one in its city has that number.
- A city and a day get one warning just when their shipments are together over the insurer's limit.
  It has all those shipments and their joint value. Each is told the others' names, and no other
  shipment is told to fly apart.

Of changes, in [importing.stet](site/src/rules/spreadsheet/importing.stet),
[project.stet](site/src/rules/project.stet) and
[arrangements.stet](site/src/rules/arrangements.stet):

- An import removes no object. It never changes a measurement that an object already has, unless
  that object has a number and keeps its title, capitals aside. Each row is checked for this.
- Reading a "Lying flat" cell changes none of the object's other details.
- No import, and no change to an object, a set, an institution or a city, alters a booking's number,
  day, crates or quotes. Making, changing or cancelling a booking keeps all the others.
- What's booked is the shipment as it was when the form opened, with the day and the quotes that
  were asked for.
- No two objects, institutions or cities have one id. Every object has an institution, and every
  institution has a city. A saved budget is checked for this as it's read.

## What's only tested

`stet test` tests the rest, some of it in Chromium. It also runs the example above from this file.

- **The prices** are compared with figures worked out by hand, and with a plain pricing at generated
  rates. That covers each estimate, its city's rates, and how it or a quote is divided.
- **The rest of importing** is tested, including which files are accepted and which object each row
  is for. The proofs take the list as it stands, so an artwork that's in it twice is insured twice.
- **The rest of planning** is tested. That's parting a set only when it has to be and into few
  parts, sharing shipments, and giving each shipment a name of its own, which the marks to fly apart
  rely on. It's also that planning and costing always finish, with no overflow or panic.
- **The rest of booking** is tested. That's refusing just the changes that would break one, noticing
  that a shipment has changed, planning around bookings, the reasons for a partly booked set, and
  keeping a booking with its objects when a file is opened.
- **The page itself** is tested. That's passing the right figures to the proved rules, and all that
  it draws, words, prints, downloads, saves and undoes, including the totals for each kind of cost.
  It's also that each field on Terms and Lenders saves or reports its entry, that laying an object
  flat on its form keeps its measurements, and that a tick or a form keeps to its object. That last
  rests on ids that are drawn at random from 2⁴⁹.

## The rules

These are in addition to what's proved above.

### Objects and sets

- An object that has details missing is unresolved, and the rest of its set waits with it.
  Unresolved objects aren't costed, and the printed and downloaded budgets list them.
- An object is in one set at most. Putting it in another takes it out of the first, and the page
  warns beforehand if that breaks a set up.
- The form allows a repeated accession number, since fragments can share one, but warns of it. Its
  material starts as "Brass or iron", and it shows the crate and the foam.
- A tick in the list, or an open form, only ever changes the object that you chose. A tick goes when
  its object does. If a form's object has gone, saving the form adds it again. Replacing the budget
  takes every object away, even if the new budget is a copy.

### Crates and shipments

- An object travels the way up that it was measured, unless you choose **Travels lying flat** on its
  form. It then lies with its smallest measurement vertical, even if it would fit standing or costs
  more flat. If that crate is over a limit, the object is unresolved.
- A flat object keeps its recorded measurements. It's marked "Lying flat" in the list, on its card
  and on its packing list, and is drawn tipped over unless its height is already its smallest side.
- Objects that share a crate go long side to long side, and flat ones may share with upright ones.
- An object is ready a set number of days after its release, and no sooner than "Nothing leaves
  before". A set waits for its last object, however long that takes.
- A set that can't go as one is shipped in parts, and the page gives the limit. Being in two cities
  counts as a limit. A weight or bulk that's given is the set's when it's crated largest first.
- The insurer's limit is for any one aircraft, and exactly the limit is allowed. If the shipments
  that leave one city on one day are together worth more, each must fly on a different aircraft.
  Their cards and packing lists say so, and a booked one counts on its booked day.
- Two sliders on Shipments try another value limit or wait, and save nothing until you keep it.
  Meanwhile, no booking can be made, changed or cancelled.

### Costs

- Every amount is a whole number, in one currency. Changing the currency converts nothing.
- Freight is charged on each crate's weight or bulk, whichever is more. Each object needs an export
  permit, and ivory needs a CITES certificate too. Institutions that share a shipment divide its
  couriers and its arrival by insured value.
- A booking's quote replaces one of its six estimates, and a blank stays an estimate at today's
  rates. A quote is from zero to a trillion. It's divided in proportion to the institutions'
  estimates, or by insured value if those are all zero. Each part is its exact share, rounded up or
  down, and the agreed percentages then apply.
- The budget marks each booked shipment and each line that includes a quote, even of zero, and says
  how much of its total is quoted. Such a line gives the basis of just its estimated part.

### Bookings

- **Book** fixes a shipment's number, day, objects and crates. Any day from its last release onward
  will do, whatever the timing terms say. You can later change the day and the quotes. Cancelling
  drops the quotes, and returns the objects to planning.
- Nothing joins a booked shipment. Later changes to the foam or to the most objects in a crate don't
  touch it, and "Plan from today" neither counts nor moves it. Renaming its city renames it.
- The other objects are planned as if the booked ones weren't there. Their shipments take, in order
  of leaving, the lowest numbers that no booking in their city has.
- A change that would break a booking is refused, and the page names the booking and what's in the
  way. Any other change goes through, and shows on the packing list. These would break one:
  - removing one of its objects, or clearing a detail that it needs;
  - changing an object's measurements, weight, material, institution or city;
  - laying an object flat or standing it up, if that would resize its crate;
  - releasing an object after the booked day;
  - a value or a limit that would put it over a limit, even if it left long ago.
- A set that's partly in a booking is shown as parted, and its unbooked objects are planned as a set
  of their own. The page names the booking, and any limit that would part the set's complete objects
  with today's foam if nothing were booked.
- If a shipment has changed since its form opened, nothing is booked, and the page says why. That
  means its name, objects, crates, insured value, planned day or booking. Laying an object flat or
  standing it up counts as changing its crates. A new title or new rates don't count.

### Importing and exporting

[example.csv](site/src/example.csv) shows the columns. There's also a last one, "Lying flat", which
takes yes or no in any case of letters. **Export CSV** puts a ' before accession numbers and dates,
so that a spreadsheet won't rewrite them, and an import takes it off.

An object is known by its city, its institution and its number, or by its title if it has no number.
A row updates the object that's known in the same way, and otherwise adds one. A blank cell or a
missing column erases nothing, and leaves a new object upright. A new object that repeats a title at
its institution is pointed out, unless both have numbers. A new city, institution or set takes the
capitals of the first row that names it.

A file is taken whole or not at all. It's refused, and the row is named, for any of these reasons.

- **A cell can't be read.** That includes a date such as 3/4/2027, which could mean two days.
- **A new object has no material,** which decides its padding and its permits.
- **The file may have been cut short.** Its last row has too few cells, and no line break. Any other
  short row is read as if the rest were blank.
- **A row may be for another object.** It would change a measurement that its object has, and it
  either has no number or changes the title too, capitals aside. Correct the object on the page, or
  give the other its own number. Filling in a missing measurement doesn't count.
- **A row would add an object twice.** It would be a second object with one city, institution and
  number. Or the budget has its number and title under another institution or city, as after a
  renaming, and no measurement differs where both give it. Unnumbered rows aren't checked for this.
- **A row would break a booking.** Values are judged together, so one row may make room for
  another's. If they're over the limit, each row that raises one is named.
- **It isn't clear which namesake a row is for,** as the next part explains.

Apart from which row is last, the order of the rows never changes whether a file is refused, or
which objects you end up with.

#### Namesakes

Rows and objects that are known in the same way are told apart by title and measurements. A row
*fits* an object that has its title and every measurement that it gives. A row is *closer* than
another if it shares all the object's measurements that the other does, and at least one more. It
shares none if its title or any measurement differs.

1. Each object takes the closest of the rows that fit it, if that row fits no other object. An
   object with no namesake in the budget asks less. It takes a lone row, whatever that says. And if
   any row fits it, it takes the closest of all the rows, even one that adds a measurement.
2. Each row that's left takes a remaining object that it wouldn't change. The fullest rows go first.
3. Any row that's still left is a new object, unless there's doubt, which refuses the file. There's
   doubt if an object has no row, while some row fits it or is left over. There's also doubt if a
   leftover row is closer to an object than its own row is, or fits it and is tied with that row.

Two rows are tied if neither is closer. That leaves no doubt if they say the same, or if the
object's own row gives all of it, as an export does. Nor does it if the leftover row would change
the object, and gives none of the object's details that its own row leaves out.

### Saving

- The browser keeps one budget, and **Save to file** makes a copy to keep or to send. Undo (Ctrl+Z)
  takes back up to 100 changes, until the page is reloaded or another tab changes the budget.
- A saved budget is refused if a figure is out of range, an id is repeated, an institution or a city
  is missing, an object is booked twice, or a booking is broken.
- An entry on Terms or Lenders is saved by the time you leave its field, or you're told that it
  wasn't. The next screen says so too, with the field, its city or institution, what you typed and
  what still stands. That stays until you dismiss it or go back, and isn't printed.

## Its limits

- The page doesn't know the flights. It doesn't look at connecting flights, or at shipments that
  leave on different days or from different cities.
- A crate may be turned on its base, so its longer side is held to the larger of "Longest crate" and
  "Widest crate".
- Every allowed way to share crates is tried before a set of up to six is parted for its weight or
  bulk. A larger set is only crated largest first, which can be about a tenth heavier. Seven plaques
  that can be crated at 140 kg are parted by any limit under 147 kg.
- A shared crate is never bulkier than separate ones, even if it would be lighter. Two plaques that
  weigh 41 kg in one crate and 46 kg in two are parted by a 41 kg limit, as the one is 2% bulkier.
- The most valuable objects are placed first, with no search for the fewest shipments or the lowest
  cost. Objects worth $2.5m, $2m, $2m, $1.5m, $1m and $1m go in three, though two would do.
- The unresolved list, on screen and in print, gives no number or institution.
- Picking an institution whose name is in two cities fills in the first city, even over one that was
  typed.
- Typing 31 September over 30 September in "Nothing leaves before" saves 3 September on the way.
- An entry is lost if the page is reloaded or closed before you leave its field. For half a date,
  the browser doesn't say what was typed, so the page can't repeat it.
- If two tabs save at the same moment, the later save wins, even over a booking.
- A tab that has been open since before bookings, or before "Travels lying flat", can't save once a
  newer page has, and says so. The bookings stay and flat objects stay flat. Reload that tab.
- If such an older version is put back on the site and opened afresh, it does save. It then drops
  what it doesn't know of, so every object stands up, and one from before bookings loses those too.
- "-" in the Set column is a set's name.
- An import can't notice a cut in the last column, such as `65000` for `6500000`, or one between two
  rows. An unquoted `650,000` that spills into an unused column is read as 650, and the page only
  says that the column wasn't used.
- An import takes another object for one that's there if it's known in the same way, and no rule
  above tells them apart. So an unnumbered row with no measurements updates its one namesake.
- An import adds an object again if its number has changed, or its title if it has no number. Under
  another institution or city, it's added again if it has no number, or if its title or a
  measurement differs too. So is a new one that the file lists under two institutions.

## The code

`stet release` writes the site to site/dist.

| In site/src | What it has |
|-|-|
| rules/ | The data, the planner and the costs, with their claims, and no vars or views |
| rules/spreadsheet/ | The import, which starts in importing.stet, and the export |
| rules/proofs/ | The longer lemmas |
| store.stet, replacing.stet, downloads.stet | The open budget, Undo and files |
| unsaved.stet | The entries that Terms and Lenders couldn't take, and how a new field reports one |
| explanations.stet, import_messages.stet, statement.stet, wording.stet | Sentences and figures |
| views/, drawing/ | The screens, and the crates and the timeline |
| visits.tests, rules/samples.tests | The tests' shared helpers |

It uses Stet's look, data table, tabs, dialogs, toasts, tooltips, combobox, file button, icons and
undo. It leaves out extra/sortable, because the planner and not the person puts objects in
shipments, and widgets/shortcuts, because Undo and Redo are its only keys. The gauges and the
timeline are drawn by hand, since there's no part for charts. An entry that wasn't saved is an alert
and not a toast, since it has to stay until its field is back, and then go.
