import ../drawing/timeline { Timeline }
import ../store
import ./set_list { SetList }
import ./shipment_card { ShipmentCard }
import ./unresolved_list { UnresolvedList }

pub view ShipmentsScreen() {
  <div class="screen">
    <section class="overview panel">
      <h2>"The way home"</h2>
      <Timeline budget={store.costed}/>
    </section>
    <aside>
      <UnresolvedList entries={store.planned.unresolved}/>
      <SetList plan={store.planned} budget={store.costed}/>
    </aside>
    <section class="cards" aria-label="Shipments, as they leave">
      for consignment in store.costed.consignments() { <ShipmentCard consignment={consignment}/> }
    </section>
  </div>
}
