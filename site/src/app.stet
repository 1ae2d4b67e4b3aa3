import widgets/dialog
import widgets/tabs
import widgets/toasts
import widgets/tooltips
import ./store
import ./unsaved
import ./views/booking_editor { BookingEditor }
import ./views/budget_screen { BudgetScreen }
import ./views/lenders_screen { LendersScreen }
import ./views/masthead { Masthead }
import ./views/notices { Notices }
import ./views/object_editor { ObjectEditor }
import ./views/objects_screen { ObjectsScreen }
import ./views/shipments_screen { ShipmentsScreen }
import ./views/terms_screen { TermsScreen }
import ./views/welcome { Welcome }

table Screen | label: Str {
  shipments  | "Shipments"
  objects    | "Objects"
  lenders    | "Lenders"
  terms      | "Terms"
  budget     | "Budget"
}

view Page(edit screen: Screen = :shipments) at "/" {
  <div id="top" on.keydown={handle_shortcut(event)}>
    <Masthead/>
    <nav>
      <tabs.Tabs
        id="screens"
        aria-label="Screens"
        items={Screen.all}
        selected={@screen}
        on.select={
          if value != @screen { unsaved.leave_screen() }
          @screen = value
          Window.scroll_to("top")
        }
      >
        view label(item) { {item.label} }
      </tabs.Tabs>
    </nav>
    <main>
      <Notices/>
      <tabs.Panel id="screens">
        match @screen {
          :shipments if store.current.artworks.is_empty() => <Welcome/>
          :shipments => <ShipmentsScreen/>
          :objects => <ObjectsScreen/>
          :lenders => <LendersScreen/>
          :terms => <TermsScreen/>
          :budget => <BudgetScreen/>
        }
      </tabs.Panel>
    </main>
    <ObjectEditor/>
    <BookingEditor/>
    <dialog.ConfirmDialog/>
    <toasts.ToastList/>
    <tooltips.Tooltips/>
  </div>
}

fn handle_shortcut(key: KeyEvent) {
  if key.in_text_field or not (key.ctrl or key.meta) or key.key.lower_ascii() != "z" { return }
  key.prevent_default()
  if key.shift { store.redo_change() } else { store.undo_change() }
}
