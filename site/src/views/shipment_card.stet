// One shipment: its crates, how near it is to each limit, and what it costs.
import ../drawing/crate_picture { LoadingBay }
import ../rules/breaches { cubic_cm_per_cubic_metre, total_volume, total_weight }
import ../rules/budget { Consignment }
import ../rules/crates { Crate }
import ../rules/flights { CrowdedDay, apart_from }
import ../rules/lenders { Cost }
import ../rules/shipments { Shipment }
import ../store { money }
import ../wording { cubic_metres, kilograms }
import ./booking_editor { BookingButtons }

pub view ShipmentCard(consignment: Consignment, crowded: List<CrowdedDay>, can_book: Bool = false) {
  shipment = consignment.shipment
  bill = consignment.bill
  others = apart_from(consignment, crowded)

  <article
    class="shipment panel"
    id="shipment-{shipment.city}-{consignment.number}"
    aria-label={consignment.name}
  >
    <header>
      <h3>{consignment.name}</h3>
      if shipment.booking is not none { <span class="badge success">"Booked"</span> }
      <p class="leaves">"Leaves " <strong>{wording.date(shipment.leaves)}</strong></p>
      <p class="summary muted">
        "{wording.objects(shipment.object_count())} in {wording.crates(shipment.crates.size)}, "
        "with {bill.couriers.with_noun("courier", "couriers")}"
      </p>
      <p class="total">{money(bill.total())}</p>
    </header>
    if not others.is_empty() {
      <p class="apart">
        <strong>"Must fly apart"</strong>
        " from {wording.listed(others)}, on a different aircraft."
      </p>
    }
    <div class="load">
      <LoadingBay crates={shipment.crates} couriers={bill.couriers}/>
      <Gauges shipment={shipment}/>
    </div>
    <ol class="packing">
      for at, crate in shipment.crates key at { <PackedCrate number={at + 1} crate={crate}/> }
    </ol>
    <dl class="costs">
      for cost in Cost.all {
        <div>
          <dt>{cost.label}</dt>
          <dd>
            {money(bill.amount(cost))}
            if shipment.is_quoted(cost) { " " <span class="set-tag">"quoted"</span> }
          </dd>
        </div>
      }
    </dl>
    if can_book { <BookingButtons consignment={consignment}/> }
  </article>
}

view Gauges(shipment: Shipment) {
  limits = shipment.terms.limits
  (weight, volume) = (total_weight(shipment.crates), total_volume(shipment.crates))
  most_volume = limits.shipment_volume * cubic_cm_per_cubic_metre

  <div class="gauges">
    <Gauge label="Insured value" used={shipment.value} most={limits.value}>
      "{money(shipment.value)} of {money(limits.value)}"
    </Gauge>
    <Gauge label="Weight" used={weight} most={limits.shipment_weight}>
      "{weight.with_commas()} of {kilograms(limits.shipment_weight)}"
    </Gauge>
    <Gauge label="Volume" used={volume} most={most_volume}>
      "{cubic_metres(volume).replace(" m³", "")} of {cubic_metres(most_volume)}"
    </Gauge>
  </div>
}

view Gauge(label: Str, used: Int, most: Int, children: view()) {
  <div class="gauge">
    <small>{label}</small>
    <div class="track" aria-hidden="true"><div style.width="{used * 100 / most}%"></div></div>
    <span>children()</span>
  </div>
}

view PackedCrate(number: Int, crate: Crate) {
  <li>
    <p class="crate">
      <b>"Crate {number}"</b>
      <span>"{wording.crate_size(crate.outside())}, {kilograms(crate.weight())}"</span>
      <span class="lender">{store.current.lender_name(crate.lender)}</span>
    </p>
    <ul>
      for piece in crate.pieces key piece.artwork.id {
        <li class="piece">
          <div>
            <span class="title">{piece.artwork.details.title}</span>
            if not piece.artwork.details.number.is_empty() {
              <small class="muted">{piece.artwork.details.number}</small>
            }
            if piece.artwork.details.is_flat { <span class="badge">"Lying flat"</span> }
            if piece.artwork.set is some(set) { <span class="set-tag">{set}</span> }
          </div>
          <span class="value">{money(piece.value)}</span>
        </li>
      }
    </ul>
  </li>
}
