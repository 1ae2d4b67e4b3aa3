import ../drawing/silhouettes { Thumbnail }
import ../explanations { why_unresolved }
import ../rules/plan { Unresolved }
import ../store
import ./object_editor { edit_object }

pub view UnresolvedList(entries: List<Unresolved>) {
  <section class="unresolved notes panel" aria-label="Unresolved">
    <h2>"Unresolved"</h2>
    if entries.is_empty() {
      <p class="muted">"Nothing is held back. Every object has a crate."</p>
    } else {
      <p class="muted">"Not in any crate, and not in the budget."</p>
      <ul>
        for entry in entries key entry.artwork.id {
          <li>
            <header>
              <Thumbnail details={entry.artwork.details}/>
              <h3>{entry.artwork.details.title}</h3>
              <button
                class="small"
                aria-label="Change {entry.artwork.details.title}"
                on.click={edit_object(entry.artwork.id)}
              >
                "Change"
              </button>
            </header>
            <p class="reason">{why_unresolved(entry, store.current)}</p>
          </li>
        }
      </ul>
    }
  </section>
}
