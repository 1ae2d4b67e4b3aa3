// Each lending city's rates, and what each of its institutions has agreed to bear.
import ../rules/budget { Account }
import ../rules/lenders { City, Cost, Lender }
import ../rules/units { Percent }
import ../store { change, money }
import ../wording
import ./name_heading { NameHeading }
import ./setting { Setting }

pub view LendersScreen() {
  <header class="screen-header">
    <hgroup>
      <h2>"Lenders"</h2>
      <p>
        "Give the share of each cost that an institution has agreed to bear. Benin City bears the rest."
      </p>
    </hgroup>
  </header>
  <div class="stack">
    for city in store.current.cities { <CityPanel city={city}/> }
    if store.current.cities.is_empty() {
      <p class="panel muted">"A lender appears here when you add its first object."</p>
    }
  </div>
}

view CityPanel(city: City) {
  others = store.current.cities.filter(other => other.id != city.id).map(other => other.name)

  <section class="city panel" role="group" aria-label={city.name}>
    <div class="rates">
      <h3>
        <NameHeading
          name={city.name}
          taken={others}
          on.rename={change(it => it.change_city(city.id, edited => edited.name = value))}
        />
      </h3>
      <CityRates city={city}/>
    </div>
    <div class="lenders">
      for lender in store.current.lenders if lender.city == city.id {
        <Institution lender={lender} city_name={city.name}/>
      }
    </div>
  </section>
}

view CityRates(city: City) {
  symbol = store.terms.currency.symbol

  <Setting
    label="Freight for each kg"
    current={city.freight_per_kg}
    before={symbol}
    owner={city.name}
    on.change={change(it => it.change_city(city.id, edited => edited.freight_per_kg = value))}
  />
  <Setting
    label="Courier's return fare"
    current={city.courier_fare}
    before={symbol}
    owner={city.name}
    on.change={change(it => it.change_city(city.id, edited => edited.courier_fare = value))}
  />
  <Setting
    label="Permit for each object"
    current={city.export_permit}
    before={symbol}
    owner={city.name}
    on.change={change(it => it.change_city(city.id, edited => edited.export_permit = value))}
  />
  <label>
    <input
      type="checkbox"
      checked={city.is_quoted}
      on.change={change(it => it.change_city(city.id, edited => edited.is_quoted = checked))}
    />
    "These rates have been quoted"
  </label>
  if not city.is_quoted {
    <small class="warning">"Until then, the budget marks them as estimates."</small>
  }
}

view Institution(lender: Lender, city_name: Str) {
  live account = store.costed.account_of(lender)
  live full_name = "{lender.name} in {city_name}"
  live object_count = store.current.artworks.count(artwork => artwork.lender == lender.id)
  live others =
    store.current.lenders.filter(other => other.city == lender.city and other.id != lender.id)

  fn agree(costs: [Cost], share: Percent) {
    change(
      it => it.change_lender(
        lender.id,
        edited => for cost in costs { edited.agreement.set(cost, share) },
      )
    )
  }

  <div class="institution" role="group" aria-label={lender.name}>
    <header>
      <h4>
        <NameHeading
          name={lender.name}
          taken={@others.map(other => other.name)}
          on.rename={change(it => it.change_lender(lender.id, edited => edited.name = value))}
        />
      </h4>
      <span class="muted">{wording.objects(@object_count)}</span>
      <button class="small" on.click={agree(Cost.all, 100)}>"Bears all"</button>
      <button class="small" on.click={agree(Cost.all, 0)}>"Bears none"</button>
      if @object_count == 0 {
        <button class="small danger" on.click={change(it => it.remove_lender(lender.id))}>
          "Remove"
        </button>
      }
    </header>
    <div class="shares">
      for cost in Cost.all {
        share = lender.agreement.share(cost)
        <div>
          <Setting
            label={cost.label}
            current={share}
            after="%"
            owner={@full_name}
            on.change={agree([cost], value)}
          />
          <div class="share-bar" aria-hidden="true"><div style.width="{share}%"></div></div>
          if @account is some(account) { <small class="borne muted">{borne(account, cost)}</small> }
        </div>
      }
    </div>
  </div>
}

fn borne(account: Account, cost: Cost) -> Text {
  split = account.split_of(cost)
  "{money(split.lender)} of {money(split.total)}"
}
