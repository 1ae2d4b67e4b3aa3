// Each set of objects that belong together, with where they go and why.
import ../explanations { why_parted }
import ../rules/artworks { Artwork }
import ../rules/budget { Budget }
import ../rules/plan { Plan }
import ../store
import ../wording

pub view SetList(plan: Plan, budget: Budget) {
  live names = store.current.set_names()
  live whereabouts = budget.whereabouts()

  <section class="sets notes panel" aria-label="Belonging together">
    <h2>"Belonging together"</h2>
    if @names.is_empty() {
      <p class="muted">"Tick some objects in the list of objects to mark them as a set."</p>
    } else {
      <ul>
        for name in @names {
          <SetNote name={name} plan={plan} whereabouts={@whereabouts}/>
        }
      </ul>
    }
  </section>
}

view SetNote(name: Str, plan: Plan, whereabouts: Map<Int, Text>) {
  counts = counts_by_place(store.current.artworks, name, whereabouts)

  <li>
    <header>
      <h3>{name}</h3>
      if counts.size > 1 {
        <span class="badge warning">"Parted"</span>
      } else if counts.has(none) {
        <span class="badge">"Held back"</span>
      } else {
        <span class="badge success">"Together"</span>
      }
    </header>
    for at, sentence in why_parted(name, plan, store.current) key at {
      <p class="reason">{sentence}</p>
    }
    <p class="where muted">
      {wording.listed(counts.map((place, count) => count_in(place, count)))}
    </p>
  </li>
}

// The objects that aren't in any shipment are counted under none.
fn counts_by_place(artworks: [Artwork], set: Str, whereabouts: Map<Int, Text>) -> Map<Text?, Int> {
  var counts = Map<Text?, Int>()
  for artwork in artworks {
    if artwork.set == set { counts.get_or_insert(whereabouts.get(artwork.id), 0) += 1 }
  }

  counts
}

fn count_in(place: Text?, count: Int) -> Text {
  if place is some(name) {
    "{wording.objects(count)} in {name}"
  } else {
    "{wording.objects(count)} unresolved"
  }
}
