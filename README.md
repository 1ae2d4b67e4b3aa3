# Cost of Bringing Them Home

A shipping budget for a team in Benin City that's bringing artworks back from museums abroad. It
sizes a padded crate for each object, groups the crates into shipments under the insurer's and the
carrier's limits, adds couriers, permits and handling, and prints a budget by lending city that
shows what each institution has agreed to bear.

It runs in the browser, with no server. It's written in Stet, whose pages are experimental, and has
only been tried in Chromium.

    stet run --watch    # serves it at http://127.0.0.1:8080, and needs Node 22.15 or later
    stet test           # runs the tests, some of them in Chromium
    stet prove          # proves the claims
    stet release        # writes the site to site/dist

## Using it

It opens on an invented example. Choose **Start your own budget**, and then go through the screens.

1. **Objects.** Add them by hand or from a CSV file, and tick those that belong together.
   [example.csv](site/src/example.csv) shows the columns.
2. **Lenders.** Give each city's rates, and the share of each cost that an institution will bear.
3. **Terms.** Give the limits, the padding, the timing and the other rates. The figures that it
   starts with are placeholders, and not quotations.
4. **Shipments.** See what leaves when, what's unresolved and why. Two sliders try another value
   limit or a longer wait, and save nothing until you keep it. **Book** fixes a shipment, with its
   day and your agent's quotes.
5. **Budget.** Print it, with packing lists if you like, or download it as CSV.

The browser keeps one budget. **Save to file** makes a copy to keep or to send. Undo (Ctrl+Z) takes
back up to 100 changes, until the page is reloaded or another tab changes the budget.

The insurer's limit is for any one aircraft. When the shipments that leave one city on one day are
together worth more than that, each must fly on a different aircraft. Exactly the limit is allowed.
Each says so and names the others, on the Shipments screen and its packing list, and the budget has
one warning for that city and day. This changes no grouping, date or cost.

An entry on Terms or Lenders is either saved by the time you leave its field, or you're told that it
wasn't. The next screen says so too, with the field's name, its city or institution, what you typed
and what still stands. That stays until you dismiss it or go back to the field's screen, and isn't
printed. For half a date, the browser doesn't say what was typed.

A tick in the list of objects, or an open form, only ever changes the object that you chose.

- A tick goes when its object does, so nothing is ticked once the budget has been replaced.
- If a form's object has gone, as when another tab removes it, saving the form adds it again. That's
  also so if the budget has been replaced, even by a copy that has the same object.

## Lying flat

Each object's form has a box, **Travels lying flat**, which starts unticked. It's saved with the
budget, and Undo covers it. It never changes the height, width and depth that were recorded.

- **A ticked object lies with its smallest measurement vertical,** even if it would fit standing or
  costs more flat. The page never lays down an unticked one.
- **It's crated and priced like any other,** with its full foam on all six sides. It may share a
  crate, in a slot of its own beside the others, and is never stacked. If its flat crate is over a
  limit, it's unresolved, and the reason is about that crate.
- **It says "Lying flat"** in the list of objects, on its shipment's card and on its packing list,
  and is drawn lying in its crate. One whose height is already its smallest measurement needn't be
  tipped over, and isn't drawn so.
- **In a CSV file,** the last column, "Lying flat", has yes or no. An import reads those in any case
  of letters, and any other word refuses the file, naming the row. A blank cell or a missing column
  leaves a known object as it is, and a new one upright.
- **A booked object can only be ticked or unticked if its crate stays the same size,** as when its
  height is already its smallest measurement. Otherwise, cancel the booking first.

## Bookings

Each card on the Shipments screen offers **Book**, unless the sliders are trying unsaved terms. Any
day from its objects' last release onward will do, whatever the timing terms say. The card then lets
you change the day and the quotes, or cancel the booking, which drops the quotes and returns its
objects to planning. Bookings are saved with the budget, and Undo covers them.

- **What stays fixed.** A booked shipment keeps its number, its day, its objects, and each crate's
  number, contents and size. Nothing joins it, and later changes to the foam or to the most objects
  in a crate don't touch it.
- **The other objects** are planned as if the booked ones weren't there. Their shipments take, in
  order of leaving, the lowest numbers that no booking in their city has.
- **A change that would break a booking is refused,** and the page names the booking and what's in
  the way. That's removing a booked object, clearing a detail that it needs, changing its
  measurements, weight, material, institution or city, laying it flat or standing it up if that
  would resize its crate, releasing it after the booked day, or a value or a limit that would put
  the booking over the insurer's or the carrier's limits. An import is refused whole, naming the
  row. Any other change goes through, and shows on the packing list.
- **Even a shipment that has flown is held to today's limits.** So a limit can't be lowered below
  what any booking needs, however long ago it left.
- **A set** that's partly in a booking and partly elsewhere is shown as parted, naming the booking
  and any limit that parts it anyway. Its unbooked objects are planned as a set of their own.
- **A quote** is a whole amount, zero included, that replaces one of a shipment's six estimates. A
  blank stays an estimate at today's rates. A quote is divided among the shipment's institutions in
  proportion to their estimates for that cost, or by insured value if those are all zero. Each part
  is its exact share, rounded up or down, and the agreed percentages then apply.
- **The budget** marks each booked shipment and each line that includes a quote, and says how much
  of its total is quoted. The marks to fly apart count booked shipments on their booked days.
- **If the shipment has changed since its form opened,** nothing is booked, and the page says why.

## Its limits

- The page doesn't know the flights. It doesn't look at connecting flights, or at shipments that
  leave on different days or from different cities.
- A set of seven or more is only crated largest first. Seven plaques that can be crated at 140 kg
  are parted by any limit under 147 kg.
- A shared crate is never bulkier than separate ones, even if it would be lighter. Two plaques weigh
  41 kg in one crate and 46 kg in two, but are parted by a 41 kg limit, since the one crate is 2%
  bulkier.
- There's no search for the fewest shipments. Objects worth $2.5m, $2m, $2m, $1.5m, $1m and $1m go
  in three, though two would do.
- An entry is lost if the page is reloaded or closed before you leave its field.
- If two tabs save at the same moment, the later save wins, even over a booking.
- A tab that has been open since before bookings, or before "Travels lying flat", can't save once a
  newer page has, and says so. The bookings stay and flat objects stay flat. Reload that tab.
- If such an older version is put back on the site and opened afresh, it does save. It then drops
  what it doesn't know of, so every object stands up, and one from before bookings loses those too.
- A crate may be turned on its base, so its longer side is held to the larger of "Longest crate" and
  "Widest crate".
- Picking an institution whose name is in two cities fills in the first city, even over one that was
  typed.
- Typing 31 September over 30 September in "Nothing leaves before" saves 3 September on the way.
- "-" in the Set column is a set's name.
- The unresolved list, on screen and in print, gives no number or institution.

### What an import can't notice

- **A cut in the last column.** If Value is last, a file that ends in `65000` for `6500000` has all
  its cells, and is taken. A cut between two rows just leaves out the later ones.
- **An unquoted `650,000` that spills into an unused column,** such as an empty Notes after Value.
  It's read as 650, and the page only says that the column wasn't used.
- **Another object that looks like one that's there.** A numbered row updates the object with its
  number if it has the same title, or if no measurement differs. An unnumbered row with no
  measurements updates its one namesake, unless the file has a closer row.
- **The same object, looking like another.** It's added again if its number has changed, or its
  title if it has no number. Under another institution or city, it's added again if it has no
  number, or if its title or a measurement differs too. So is a new one that the file lists under
  two institutions.

## The rules that it keeps

### Proved

Of every plan, in [plan.stet](site/src/rules/plan.stet):

- No shipment's objects are worth more than the insurer's limit, and every crate and shipment is
  within the carrier's limits.
- No shipment leaves before any of its objects is released. One that isn't booked leaves on the day
  that its last object is ready, counting the days for packing and "Nothing leaves before".
- No unbooked object is kept back for longer than the longest wait. For an object in a set, the wait
  starts when the last of that set in its shipment is ready.
- Each booking has one shipment, which leaves on the booked day. It has just the booked objects, in
  the booked crates and order, and each crate has the size and weight that it was booked with.
- Every object in the list appears exactly once, in a crate or on the unresolved list.
- An object is only unresolved if it has details missing, or another in its set has, or it breaks
  a limit by itself. The reason that's given is true of it.
- A set that has no booked object travels in one shipment, or is all unresolved, or else has a
  reason for being parted: it's in two cities, or it breaks a limit as the page has crated it.
- A reason for parting a set is true, with the right figure, and counts only that set's objects. It's
  never given for objects that all travel in one shipment.
- Each object leaves from its institution's city. It has its smallest measurement vertical if it's
  ticked to lie flat, and is otherwise upright.
- Each object has a slot of its own, with full foam on all six sides. That's the foam that it was
  booked with, or else that the terms give its material.
- A crate is just large enough for its slots, side by side and never stacked, and its size and
  weight follow from its walls, skids, foam and objects.
- A crate holds one institution's objects. Unless it's booked, it has no more of them than the terms
  allow, and sharing it is no bulkier and no heavier than a crate for each.

For a booked shipment, these hold because its booking is checked each time that the plan is made, as
"Checked as it runs" says.

Of the budget, in [budget.stet](site/src/rules/budget.stet):

- Each shipment is billed once, under its own city. Each city's total is the sum of its shipments'
  bills, and the budget's total is the sum of those.
- The institutions' parts of a quote add up to exactly that quote. An institution is only charged
  for a shipment that has one of its crates.
- A booked shipment has its booking's number, and no unbooked one in its city has that number.
- An institution's line for a cost is what the bills charge for its objects. It bears the percentage
  that it agreed to for that cost, rounded down, and Benin City bears the rest.

Of flying apart, in [flights.stet](site/src/rules/flights.stet):

- A city and a day get a warning just when the shipments that leave there on that day are together
  worth more than the limit. There's one warning, with all those shipments and their joint value.
- Each of those shipments is told to fly apart from the others, and no other shipment is.

Of an import, in [importing.stet](site/src/rules/spreadsheet/importing.stet):

- It never changes a height, width or depth that an unnumbered object already has.
- It removes no object, and never changes both an object's title, capitals aside, and a height,
  width or depth that it already has.
- Reading a "Lying flat" cell doesn't change the object's measurements.

Of the bookings, in [project.stet](site/src/rules/project.stet) and
[arrangements.stet](site/src/rules/arrangements.stet):

- No import, and no change to an object, a set, an institution or a city, alters a booking's number,
  day, crates or quotes. Its insured value and its estimates can still change.
- Making, changing or cancelling a booking leaves the others as they were.
- What's booked is the shipment as it was when the form opened, with the day and the quotes that
  were asked for.

And whatever is done on the page, no two objects, institutions or cities have one id, every object
has an institution, and every institution has a city.

### Where the proofs stop

These are only tested:

- **Which object an imported row is for,** which files are accepted, that the order of the rows
  decides neither, and that a refused file changes nothing. The proofs take the list of objects as
  it stands, so an artwork that's in it twice is crated and insured twice. "What an import can't
  notice" has the known ways for that to happen.
- **That an entry on Terms or Lenders is either saved or reported.** That's tried on every field.
- **The prices.** That's each estimate, its use of the right city's rates, and its division among
  the institutions in a shipment. It's also that each quote replaces the right cost, and is divided
  in the right proportions. They're tested against figures worked out by hand, and a plain pricing
  at generated rates.
- **That a set is only parted when it has to be,** and into few parts. If a set of up to six objects
  is too heavy or too bulky, every allowed way of sharing crates is tried. A larger set is just
  crated largest first, which can be about a tenth heavier than the best way.
- **That objects share shipments when they can.** The most valuable go in first, which is quick, but
  needn't give the fewest shipments or the cheapest plan.
- **That unbooked shipments take the lowest free numbers,** in order of leaving, so that no two have
  one name. The marks to fly apart rely on that.
- **The rest of booking.** That's refusing just the changes that would break a booking, noticing
  that a shipment has changed since its form opened, planning the other objects as if the booked
  ones weren't there, the reasons for a partly booked set, and keeping a booking with its objects
  when a file is opened.
- **That a tick in the list, or an open form, keeps to its object,** even in two tabs. It rests on
  each new or opened object getting an id that's drawn at random from 2⁴⁹.
- **That the box "Travels lying flat" leaves the measurements alone,** and that the list and an
  export give them as recorded.
- **That planning and costing always finish,** with no overflow or panic.
- **The page itself.** That's passing the right budget, shipments and limit to the proved rules, and
  all that it draws, words, prints and downloads. It's also the totals for each kind of cost, the
  rest of importing, saving and Undo.

### Checked as it runs

A budget that's read from the browser or a file is refused if a figure is out of range, an id is
repeated, an object's institution or an institution's city isn't there, an object is booked twice,
or a booking is broken.

Every change is checked against the bookings before it's saved. The planner checks them again, and
would stop sooner than show a booked shipment that's over a limit, leaves before a release, has a
crate of another size, or has an object that's gone, remeasured or in another crate too.

## What was decided where the brief is silent

- A set that can't go as one is still shipped, in parts, and the page gives the limit. Being in two
  cities counts as a limit, since a shipment leaves from one. The weight or bulk that's given is
  the set's when it's crated largest first.
- An object is in one set at most. Ticking it into another takes it out of the first, and the page
  says so beforehand.
- If any object in a set has details missing, the whole set waits on the unresolved list. Unresolved
  objects aren't costed, and the budget lists them, whether it's printed or downloaded.
- A shipment leaves a set number of days after its last release. An object waits for others only up
  to the longest wait, but a set waits for its last object however long that takes.
- Unless it's lying flat, an object travels the way up that it was measured. Objects from one
  institution share a crate only if that's no bulkier and no heavier than separate crates. They go
  long side to long side, and flat ones may share with upright ones.
- Freight is charged on each crate's weight or bulk, whichever is more. Each object needs an export
  permit, and ivory a CITES certificate too. Institutions that share a shipment divide its couriers
  and its arrival by insured value.
- Every amount is a whole number, in one currency. Changing the currency converts nothing.
- A shipment has changed since its form opened if its name, objects, crates, insured value, planned
  day or booking has. Laying one of its objects flat, or standing it up, counts as a change to its
  crates. A new title or new rates don't count.
- While the sliders try other terms, a booking can't be changed or cancelled either.
- The limits that part a booked set anyway are those that would part it if nothing were booked, so
  they're worked out with today's foam. A limit that its complete objects break is given even while
  another has details missing.
- Renaming a city renames its bookings, which keep their numbers. "Plan from today" neither counts
  nor moves a booked shipment.
- An import's values are judged together, so one row may make room in a booking for another's. If
  they're over the limit, each row that raises one is named.
- A quote of zero is marked as quoted, like any other. A budget line that includes a quote gives the
  basis of just its estimated part. A quote can be up to a trillion, as a value can.
- An imported row updates the object that has the same city, institution and number, or the same
  title if neither has a number. A blank cell erases nothing. A date such as 3/4/2027 is refused,
  since it could be read as a month too early.
- A refused file changes nothing. The order of a file's rows never changes whether it's refused, or
  which objects you end up with, except that only its last row can count as cut short. A new city,
  institution or set takes the capitals of the first row that names it.
- A file is refused if an unnumbered row would change a height, width or depth that its object
  already has. Correct the object on the page, or add the other one with a number. Such a row may
  fill in a missing measurement and change any other detail, so it's still taken for the same object
  if none of its measurements differ.
- A file is refused if a numbered row would change both its object's title and a height, width or
  depth that it already has. A change of capitals doesn't count. Correct the object on the page, or
  give the other its own number. A row that changes just one of the two updates its object.
- A file is refused if it ends, with no line break, in a row that has fewer cells than there are
  columns, since it may have been cut short. Any other short row is read as if the rest were blank.
- **Export CSV** puts a ' before accession numbers and dates, so that a spreadsheet won't rewrite
  them. Importing takes it off.
- Where objects or rows share a number or a title, they're told apart by title and measurements, and
  never by their order. The row that has an object's measurements updates it, and a namesake that
  has fewer of them, or none yet, is added. If that leaves any doubt about a change, or about which
  row is the new object, the file is refused.
- A file is refused if a row would add a second object with the same city, institution and number.
  A new object that repeats a title at its institution is added, and is pointed out unless both have
  numbers. The form allows a repeated number, since fragments can share one, but warns of it.
- A file is refused if a row would add an object that the budget already had under another
  institution or city, as after a renaming. That means the same number, the same title, and no
  height, width or depth that differs where both give it. Put the budget's institution and city in
  the row, or add the object on the page. Unnumbered rows aren't checked.
- A file is refused if a new object has no material, since that decides its padding and its permits.
  The form starts on "Brass or iron", and shows the foam that goes with it.

## The code

| In site/src | |
|-|-|
| rules/ | The data, the planner and the costs, with their claims. There are no vars or views here. |
| rules/proofs/ | The longer lemmas |
| store.stet, replacing.stet, downloads.stet | The open budget, Undo and files |
| unsaved.stet | The entries that Terms and Lenders couldn't take |
| explanations.stet, statement.stet, wording.stet | Sentences, budget rows and figures as text |
| views/, drawing/ | The screens, and the crates and the timeline |

It uses Stet's look, data table, tabs, dialogs, toasts, tooltips, combobox, file button, icons and
undo. It leaves out extra/sortable, because the planner and not the person puts objects in
shipments, and widgets/shortcuts, because Undo and Redo are its only keys. The gauges and the
timeline are drawn by hand, since there's no part for charts. An entry that wasn't saved is an alert
and not a toast, since it has to stay until its field is back, and then go.
