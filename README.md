# Cost of Bringing Them Home

A shipping budget for a team in Benin City that's bringing artworks back from museums abroad. It
sizes a padded crate for each object, groups the crates into shipments under the insurer's and the
carrier's limits, adds couriers, permits and handling, and prints a budget by lending city that
shows what each institution has agreed to bear.

It runs in the browser, with no server. It's written in Stet, whose pages are experimental, and has
only been tried in Chromium.

    stet run --watch    # serves it at http://127.0.0.1:8080, and needs Node 22.15 or later
    stet test           # runs the tests, some of them in Chromium
    stet prove          # proves the claims
    stet release        # writes the site to site/dist

## Using it

It opens on an invented example. Choose **Start your own budget**, and then go through the screens.

1. **Objects.** Add them by hand or from a CSV file, and tick those that belong together.
   [example.csv](site/src/example.csv) shows the columns.
2. **Lenders.** Give each city's rates, and the share of each cost that an institution will bear.
3. **Terms.** Give the limits, the padding, the timing and the other rates. The figures that it
   starts with are placeholders, and not quotations.
4. **Shipments.** See what leaves when, what's unresolved and why. Two sliders try another value
   limit or a longer wait, and save nothing until you keep it.
5. **Budget.** Print it, with packing lists if you like, or download it as CSV.

The browser keeps one budget. **Save to file** makes a copy to keep or to send. Undo (Ctrl+Z) takes
back up to 100 changes, until the page is reloaded or another tab changes the budget.

## The rules that it keeps

These are **proved** for every plan that's made. The main claims are on `make`, in
[plan.stet](site/src/rules/plan.stet).

- No shipment's objects are worth more than the insurer's limit.
- No shipment leaves before any of its objects is released.
- Every object appears exactly once, in a crate or on the unresolved list. That an object is only
  unresolved for a good reason is tested, and not proved.
- A set is all in one shipment or all unresolved, or else the plan records a limit that parts it.
  The crates that are recorded with that limit really do break it. That they're the set's own
  crates, held to this budget's limits, is only tested.
- Every crate and shipment is within the carrier's limits, and each object fits upright in its own
  padded slot. Working out a crate's outer size and its weight is only tested.
- An institution's part of a cost and Benin City's add up to that cost, and the institution's is
  the percentage given, rounded down. Working out the costs, and passing each its agreed
  percentage, is only tested.

Everything else is **only tested**: the prices, the longest wait, keeping each city's objects apart,
the wording of the reasons, files, saving, and all that the page draws. The page tests compare its
figures with answers worked out by hand.

Nothing shows that a plan is the cheapest. Shipments are filled with the most valuable lots first,
which is quick but may use more of them than the best plan would.

## What was decided where the brief is silent

- A set that can't go as one is still shipped, in parts, and the page gives the limit. Being in two
  cities counts as a limit, since a shipment leaves from one.
- If any object in a set has details missing, the whole set waits on the unresolved list. Unresolved
  objects aren't costed, and the budget says how many it leaves out.
- A shipment leaves a set number of days after its last release. An object waits for others only up
  to the longest wait, but a set waits for its last object however long that takes.
- An object travels the way up that it was measured. Objects from one institution share a crate if
  that's no bulkier and no heavier than separate crates.
- Freight is charged on each crate's weight or bulk, whichever is more. Each object needs an export
  permit, and ivory a CITES certificate too. Institutions that share a shipment divide its couriers
  and its arrival by insured value.
- Every amount is a whole number, in one currency. Changing the currency converts nothing.
- An imported row updates the object that has the same city, institution and number, or the same
  title if neither has a number. A blank cell erases nothing. A date such as 3/4/2027 is refused,
  since it could be read as a month too early.
- A file is refused if a row would add a second object with the same city, institution and number.
  A row that only repeats a title, and has no number, is added as another object, and the page
  points it out. The form allows a repeated number, since fragments can share one, but warns of it.
- A file is refused if a new object has no material, since that decides its padding and its permits.

## The code

| In site/src | |
|-|-|
| rules/ | The data, the planner and the costs, with their claims. There are no vars or views here. |
| store.stet, replacing.stet, downloads.stet | The open budget, Undo and files |
| explanations.stet, statement.stet, wording.stet | Sentences, budget rows and figures as text |
| views/, drawing/ | The screens, and the crates and the timeline |

It uses Stet's look, data table, tabs, dialogs, toasts, tooltips, combobox, file button, icons and
undo. It leaves out extra/sortable, because the planner and not the person puts objects in
shipments, and widgets/shortcuts, because Undo and Redo are its only keys. The gauges and the
timeline are drawn by hand, since there's no part for charts.
