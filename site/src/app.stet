import widgets/tooltips
import ./views/masthead { Masthead }
import ./views/shipments_screen { ShipmentsScreen }

view Page() {
  <Masthead/>
  <main><ShipmentsScreen/></main>
  <tooltips.Tooltips/>
}
