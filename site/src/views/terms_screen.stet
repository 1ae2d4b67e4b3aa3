// The limits and rates that apply to every shipment. Each takes effect as its field is left.
import calls
import ../rules/bills { cubic_cm_per_chargeable_kg }
import ../rules/crates { foam_kg_per_cubic_metre, skid_cm, timber_kg_per_square_metre, wall_cm }
import ../rules/terms { Currency, Limits, Material, Packing, Rates, Timing }
import ../store { change }
import ./day_setting { DaySetting }
import ./setting { Setting }

pub view TermsScreen() {
  terms = store.terms
  symbol = terms.currency.symbol

  <header class="screen-header">
    <hgroup>
      <h2>"Limits, timing and rates"</h2>
      <p>
        "The starting figures are only placeholders. Put in your insurer's, your carrier's and your agent's."
      </p>
    </hgroup>
  </header>
  <div class="groups">
    <InsurerFields limits={terms.limits} rates={terms.rates} symbol={symbol}/>
    <CarrierFields limits={terms.limits}/>
    <TimingFields timing={terms.timing}/>
    <PaddingFields packing={terms.packing}/>
    <CrateFields packing={terms.packing} rates={terms.rates} symbol={symbol}/>
    <CourierFields rates={terms.rates} symbol={symbol}/>
    <HandlingFields rates={terms.rates} symbol={symbol}/>
    <CurrencyFields/>
  </div>
}

// A limit can be refused for a booking's sake, and then its field says why.
fn change_limits(make_change: fn(edit Limits)) {
  store.try_change(it => make_change(edit it.terms.limits)) catch refused {
    fail calls.invalid(refused.reason)
  }
}

view InsurerFields(limits: Limits, rates: Rates, symbol: Str) {
  <section class="panel">
    <h3>"The insurer"</h3>
    <Setting
      label="Most value in a shipment"
      current={limits.value}
      before={symbol}
      on.change={change_limits(it => it.value = value)}
    />
    <Setting
      label="Premium"
      current={rates.insurance_percent}
      after="%"
      hint="Of each object's agreed value."
      on.change={change(it => it.terms.rates.insurance_percent = value)}
    />
  </section>
}

view CarrierFields(limits: Limits) {
  <section class="panel">
    <h3>"The carrier"</h3>
    <Setting
      label="Longest crate"
      current={limits.crate_length}
      after="cm"
      on.change={change_limits(it => it.crate_length = value)}
    />
    <Setting
      label="Widest crate"
      current={limits.crate_width}
      after="cm"
      on.change={change_limits(it => it.crate_width = value)}
    />
    <Setting
      label="Tallest crate"
      current={limits.crate_height}
      after="cm"
      on.change={change_limits(it => it.crate_height = value)}
    />
    <Setting
      label="Heaviest crate"
      current={limits.crate_weight}
      after="kg"
      on.change={change_limits(it => it.crate_weight = value)}
    />
    <Setting
      label="Heaviest shipment"
      current={limits.shipment_weight}
      after="kg"
      on.change={change_limits(it => it.shipment_weight = value)}
    />
    <Setting
      label="Largest shipment"
      current={limits.shipment_volume}
      after="m³"
      hint="Freight is charged by weight, or at {1_000_000.ceil_div(cubic_cm_per_chargeable_kg)} kg for each m³ if that's more. Each city's rate is under Lenders."
      on.change={change_limits(it => it.shipment_volume = value)}
    />
  </section>
}

view TimingFields(timing: Timing) {
  <section class="panel">
    <h3>"Timing"</h3>
    <Setting
      label="From release to leaving"
      current={timing.days_to_pack}
      after="days"
      on.change={change(it => it.terms.timing.days_to_pack = value)}
    />
    <Setting
      label="Longest wait for others"
      current={timing.longest_wait}
      after="days"
      hint="A longer wait fills shipments better. A set always waits for its last object."
      on.change={change(it => it.terms.timing.longest_wait = value)}
    />
    <DaySetting
      label="Nothing leaves before"
      current={timing.not_before}
      on.change={change(it => it.terms.timing.not_before = value)}
    />
  </section>
}

view PaddingFields(packing: Packing) {
  <section class="panel">
    <h3>"Foam on each side"</h3>
    for material in Material.all {
      <Setting
        label={material.label}
        current={packing.padding.around(material)}
        after="cm"
        on.change={change(it => it.terms.packing.padding.set(material, value))}
      />
    }
  </section>
}

view CrateFields(packing: Packing, rates: Rates, symbol: Str) {
  <section class="panel">
    <h3>"Crates"</h3>
    <Setting
      label="Making a crate"
      current={rates.crate_each}
      before={symbol}
      on.change={change(it => it.terms.rates.crate_each = value)}
    />
    <Setting
      label="Materials, for each m²"
      current={rates.crate_per_square_metre}
      before={symbol}
      on.change={change(it => it.terms.rates.crate_per_square_metre = value)}
    />
    <Setting
      label="Most objects in a crate"
      current={packing.most_in_a_crate}
      hint="Only objects of a like size, from one institution, share."
      on.change={change(it => it.terms.packing.most_in_a_crate = value)}
    />
    <p class="muted">
      "A crate has {wall_cm} cm walls at {timber_kg_per_square_metre} kg a m², "
      "{skid_cm} cm skids, and foam at {foam_kg_per_cubic_metre} kg a m³."
    </p>
  </section>
}

view CourierFields(rates: Rates, symbol: Str) {
  <section class="panel">
    <h3>"Couriers"</h3>
    <Setting
      label="Length of a trip"
      current={rates.courier_days}
      after="days"
      on.change={change(it => it.terms.rates.courier_days = value)}
    />
    <Setting
      label="Allowance for each day"
      current={rates.courier_per_day}
      before={symbol}
      on.change={change(it => it.terms.rates.courier_per_day = value)}
    />
    <Setting
      label="Second courier above"
      current={rates.second_courier_above}
      before={symbol}
      hint="Every shipment has one, and one that's worth more than this has two."
      on.change={change(it => it.terms.rates.second_courier_above = value)}
    />
  </section>
}

view HandlingFields(rates: Rates, symbol: Str) {
  <section class="panel">
    <h3>"Permits and handling"</h3>
    <Setting
      label="CITES certificate"
      current={rates.cites_each}
      before={symbol}
      hint="For each ivory object, on top of its city's export permit."
      on.change={change(it => it.terms.rates.cites_each = value)}
    />
    <Setting
      label="Handling a crate"
      current={rates.handling_per_crate}
      before={symbol}
      on.change={change(it => it.terms.rates.handling_per_crate = value)}
    />
    <Setting
      label="Arrival of a shipment"
      current={rates.arrival_per_shipment}
      before={symbol}
      hint="Customs clearance, and the escorted drive to Benin City."
      on.change={change(it => it.terms.rates.arrival_per_shipment = value)}
    />
  </section>
}

view CurrencyFields() {
  <section class="panel">
    <h3>"Currency"</h3>
    <label class="setting">
      <span>"Amounts are in"</span>
      <select
        aria-label="Amounts are in"
        value={store.terms.currency}
        on.change={change(it => it.terms.currency = value)}
      >
        for currency in Currency.all { <option value={currency.name}>{currency.label}</option> }
      </select>
      <small>"Changing this converts nothing."</small>
    </label>
    if store.terms.currency is not :ngn {
      <Setting
        label="Naira for {store.terms.currency.symbol}1"
        current={store.terms.naira_per_unit}
        before="₦"
        hint="Leave it blank to show no naira."
        on.change={change(it => it.terms.naira_per_unit = value)}
      />
    }
  </section>
}
