// The budget as a document, to read here, print or download.
import icons { Icon }
import ../downloads
import ../rules/bookings { Quotes }
import ../rules/budget { CityBudget }
import ../rules/flights { crowded_days }
import ../rules/lenders { Cost }
import ../statement
import ../store { money }
import ../wording
import ./budget_table { BudgetTable }
import ./set_list { SetList }
import ./shipment_card { ShipmentCard }
import ./unresolved_list { UnresolvedList }

pub view BudgetScreen() {
  var has_packing_lists = false

  <div class="tools">
    <input
      class="subtitle"
      aria-label="Subtitle"
      placeholder="A subtitle, such as who it's for"
      value={store.current.title}
      on.change={store.change(it => it.title = value.trim())}
    />
    <label><input type="checkbox" checked={edit @has_packing_lists}/>"Include packing lists"</label>
    <button on.click={downloads.budget()}><Icon name={icons.download}/>"Download CSV"</button>
    <button class="primary" on.click={Window.print()}><Icon name={icons.printer}/>"Print"</button>
  </div>
  <article class="sheet panel">
    <Summary/>
    for city in store.costed.cities key city.city.id { <CitySection city={city}/> }
    <div class="appendix">
      <UnresolvedList entries={store.planned.unresolved}/>
      if not store.current.set_names().is_empty() {
        <SetList plan={store.planned} budget={store.costed}/>
      }
    </div>
    <p class="footnote muted">
      "Where institutions share a shipment, its couriers and its arrival are divided by insured value. "
      "Each charge is rounded up to a whole amount, and an institution's share is rounded down."
      if store.current.bookings.any(booking => booking.quotes != Quotes {}) {
        " A quote is divided in proportion to the institutions' estimates, or by insured value if those are all zero."
      }
    </p>
    if @has_packing_lists {
      consignments = store.costed.consignments()
      crowded = crowded_days(consignments, store.terms.limits.value)
      <section class="packing-lists">
        <h2>"Packing lists"</h2>
        for consignment in consignments {
          <ShipmentCard consignment={consignment} crowded={crowded}/>
        }
      </section>
    }
  </article>
}

view Summary() {
  split = store.costed.split()
  naira = store.terms.naira_rate().map(rate => " ({wording.naira(split.home, rate)})") else ""

  <header class="title">
    <h2>"Budget for the return to Benin City"</h2>
    <p class="muted">{store.current.title}</p>
  </header>
  if store.costed.cities.is_empty() {
    <p class="lead">"There's nothing to cost until an object is ready to ship."</p>
  } else {
    <p class="lead">
      "Bringing them home costs " <b>{money(split.total)}</b> ". "
      "The lenders have agreed to bear " <b>{money(split.lender)}</b> ", which leaves "
      <b>{money(split.home)}</b> "{naira} for Benin City."
    </p>
  }
  for caveat in statement.caveats(store.costed, store.planned, store.terms) {
    <p class="caveat">{caveat}</p>
  }
  if store.costed.cities.is_empty() { return }
  <BudgetTable
    label="By lending city"
    rows={statement.city_rows(store.costed, store.terms)}
    first_heading="City"
    lender_heading="Lenders bear"
  />
  <CostBars/>
}

view CostBars() {
  splits = Cost.all.map(cost => store.costed.split_of(cost))
  largest = max(splits.map(split => split.total).max() else 0, 1)

  <figure class="bars">
    <figcaption>
      <b>"Where the money goes"</b>
      <span><i class="lenders"></i>"Lenders"</span>
      <span><i class="home"></i>"Benin City"</span>
    </figcaption>
    for at, cost in Cost.all key at {
      split = splits[at]
      <span>{cost.label}</span>
      <div
        class="share-bar"
        style.width="{split.total * 100 / largest}%"
        role="img"
        aria-label="Lenders bear {money(split.lender)}"
      >
        <div style.width="{split.lender * 100 / max(split.total, 1)}%"></div>
      </div>
      <span class="amount">{money(split.total)}</span>
    }
  </figure>
}

view CitySection(city: CityBudget) {
  <section class="city">
    for at, account in city.accounts key account.lender.id {
      // The heading goes with the first table, so that a page never breaks between them.
      <div class="account">
        if at == 0 { <CityHeading city={city}/> }
        <h4>{account.lender.name}</h4>
        <BudgetTable
          label={account.lender.name}
          rows={statement.account_rows(account, city, store.terms)}
          first_heading="Cost"
          lender_heading="Institution bears"
        />
      </div>
    }
  </section>
}

view CityHeading(city: CityBudget) {
  <header>
    <h3>{city.city.name}</h3>
    <p>{money(city.split().total)}</p>
  </header>
  <ul class="departures muted">
    for consignment in city.consignments {
      <li>
        {statement.departure(consignment, store.terms)}
        if consignment.shipment.booking is not none {
          " " <span class="badge success">"Booked"</span>
        }
      </li>
    }
  </ul>
}
