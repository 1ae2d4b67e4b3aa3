// What someone should know before they rely on the figures.
import ../replacing
import ../store

pub view Notices() {
  if store.has_save_failed {
    <p class="alert danger" role="alert">
      "This browser couldn't keep your changes. Save them to a file."
    </p>
  }
  if store.is_unreadable {
    <p class="alert warning" role="alert">
      "The budget that this browser kept can't be read. Open a saved file, if you have one."
    </p>
  }
  if replacing.is_example {
    <p class="example">
      <span><b>"This is an example. "</b>"Its museums, values and agreements are invented."</span>
      <button class="link" on.click={replacing.start_afresh()}>"Start your own budget"</button>
    </p>
  }
}
