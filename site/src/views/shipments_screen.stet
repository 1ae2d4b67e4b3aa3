// The plan, on the saved terms or on others that are being tried.
import ../drawing/timeline { Timeline }
import ../rules/budget { budget_for }
import ../rules/flights { crowded_days }
import ../rules/plan { Plan }
import ../rules/trials { Trial, least_limit }
import ../store
import ./set_list { SetList }
import ./shipment_card { ShipmentCard }
import ./trial_controls { TrialControls }
import ./unresolved_list { UnresolvedList }

pub view ShipmentsScreen() {
  var attempt: Trial? = none
  live saved = Trial.saved_in(store.current)

  // Undo or another tab can bring a booking that rules out the limit that's being tried.
  live is_ruled_out = @attempt is some(it) and it.limit < least_limit(store.planned)
  live trial = if @is_ruled_out or @attempt == @saved { none } else { @attempt }
  live shown = if @trial is some(trial) { plan_on(trial) } else { store.planned }
  live budget = budget_for(store.current, @shown)
  live consignments = @budget.consignments()
  live crowded = crowded_days(@consignments, (@trial else @saved).limit)

  task end_trial_when_terms_change {
    restart on @saved, @is_ruled_out

    @attempt = none
  }

  <div class="screen">
    <section class="overview panel">
      <header>
        <hgroup>
          <h2>"The way home"</h2>
          <p class="muted">"Slide to see what other terms would do."</p>
        </hgroup>
        <TrialControls
          trial={@trial else @saved}
          outcome={@budget}
          on.attempt={@attempt = value}
          on.put_back={@attempt = none}
        />
      </header>
      <Timeline budget={@budget}/>
      if @shown.shipments.is_empty() {
        <p>"Nothing can leave yet. The unresolved list says why."</p>
      }
    </section>
    <aside>
      <UnresolvedList entries={@shown.unresolved}/>
      <SetList plan={@shown} budget={@budget}/>
    </aside>
    <section class="cards" aria-label="Shipments, as they leave">
      for consignment in @consignments {
        <ShipmentCard consignment={consignment} crowded={@crowded} can_book={@trial is none}/>
      }
    </section>
  </div>
}

fn plan_on(trial: Trial) -> Plan {
  var project = copy store.current
  trial.apply(edit project)
  plan.make(project)
}
