// The crate that an object would have by itself, and whether it could travel.
import time { Date }
import ../drawing/crate_picture { CratePicture }
import ../explanations { why_alone_is_over }
import ../rules/artworks { Artwork, Details }
import ../rules/breaches { overload }
import ../rules/crates { Crate }
import ../rules/pieces { Piece }
import ../rules/terms { Thickness }
import ../store
import ../wording

// A booked object keeps the foam that it was booked with.
pub view CratePreview(details: Details, booked_foam: Thickness?) {
  live crate =
    crate_for(details, booked_foam else store.terms.packing.padding.around(details.material))

  <aside class="preview" aria-label="Its crate">
    if @crate is some(crate) {
      <CratePicture crate={crate}/>
      <p>
        <b>{wording.crate_size(crate.outside())}</b>
        if details.weight is not none { ", {wording.kilograms(crate.weight())}" }
      </p>
      <p class="muted">"With {crate.pieces[0].foam} cm of foam all round"</p>
      if overload([crate], 0, store.terms.limits) is some(found) {
        <p class="danger">{why_alone_is_over(found, store.current)}</p>
      }
    } else {
      <p class="muted">"Measure it as it stands, and its crate appears here."</p>
    }
    if details.has_gaps() {
      <p class="muted">
        <small>"You can save it with details missing. It stays unresolved until they're in."</small>
      </p>
    }
  </aside>
}

// Only the measurements are needed to draw a crate, so the least values stand in for the rest.
fn crate_for(details: Details, foam: Thickness) -> Crate? {
  filled = Details {
    ..details,
    weight: details.weight else 0.01,
    value: details.value else 1,
    release: Date { year: 1900, month: 1, day: 1 },
  }

  Crate.around(try Piece.in_foam(Artwork { id: 0, lender: 0, details: filled }, 0, foam))
}
