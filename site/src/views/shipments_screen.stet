import ../store
import ./shipment_card { ShipmentCard }

pub view ShipmentsScreen() {
  <section class="stack">
    <h2>"Shipments, as they leave"</h2>
    for consignment in store.costed.consignments() { <ShipmentCard consignment={consignment}/> }
  </section>
}
