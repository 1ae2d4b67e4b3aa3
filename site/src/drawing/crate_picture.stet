// Crates drawn to scale, as if their sides were glass. One unit of a drawing is a centimetre.
import ../rules/crates { Crate, skid_cm, wall_cm }
import ../rules/pieces { Piece }
import ../wording
import ./silhouettes { Silhouette, face_of }
import ../rules/artworks { Details }

// Each centimetre further back is drawn this far to the right, and this far up.
const slant = 0.62
const rise = 0.34

// The room on each side of a drawing.
const margin = 4.0

const courier_width = 46.0

// A row of crates at one scale, with their couriers beside them.
pub view LoadingBay(crates: List<Crate>, couriers: Int) {
  span = bay_width(crates, couriers)

  <div class="bay">
    for number in 0..couriers { <Courier share={courier_width * 100.0 / span}/> }
    for at, crate in crates key at {
      <figure style.width="{drawn_width(crate) * 100.0 / span}%">
        <CratePicture crate={crate}/>
        <figcaption>{at + 1}</figcaption>
      </figure>
    }
  </div>
}

// How many centimetres the bay shows. It widens to keep one row until the crates would be too
// small to make out, and always has room for the largest.
fn bay_width(crates: [Crate], couriers: Int) -> F64 {
  var row = F64(couriers) * courier_width, largest = 0.0
  for crate in crates {
    row += drawn_width(crate)
    largest = max(largest, max(drawn_width(crate), F64(crate.outside().height) * 1.5))
  }

  max((row + margin).clamp(380.0, 720.0), largest)
}

fn drawn_width(crate: Crate) -> F64 {
  F64(crate.outside().width) + F64(crate.outside().depth) * slant + 2.0 * margin
}

pub view CratePicture(crate: Crate) {
  size = crate.outside()
  (width, height, skid) = (F64(size.width), F64(size.height - skid_cm), F64(skid_cm))
  (right, up) = (F64(size.depth) * slant, F64(size.depth) * rise)

  <svg
    class="crate-picture"
    role="img"
    aria-label="A crate of {wording.crate_size(size)}"
    viewBox="{-margin} {-up - margin} {drawn_width(crate)} {up + height + skid + margin}"
  >
    for x in [0.0, width - 7.0] key x.to_fixed(0) {
      <path class="skid" d="M{x} {height}v{skid}h7l{right} {-up}v{-skid}h-7z"/>
    }
    <path class="inner" d="M0 0l{right} {-up}h{width}v{height}l{-right} {up}H0z"/>
    <path class="floor" d="M0 {height}l{right} {-up}h{width}l{-right} {up}z"/>
    <path class="seam" d="M{right} {-up}v{height}"/>
    for at, piece in crate.pieces.reversed() key at {
      <InSlot piece={piece} crate={crate} behind={crate.pieces.size - 1 - at}/>
    }
    <path class="side" d="M{width} 0l{right} {-up}v{height}l{-right} {up}z"/>
    <path
      class="frame"
      d="M0 0h{width}v{height}H0zl{right} {-up}h{width}v{height}l{-right} {up}M{width} 0l{right} {-up}"
    />
  </svg>
}

// An object in the middle of its slot, which is `behind` slots from the front.
view InSlot(piece: Piece, crate: Crate, behind: Int) {
  in_front = crate.pieces[..behind].sum(other => other.slot.depth)
  back = F64(wall_cm + in_front) + F64(piece.slot.depth) / 2.0

  if is_tipped_over(piece.artwork.details) {
    <Lying piece={piece} crate={crate} back={back}/>
  } else {
    <Standing piece={piece} crate={crate} back={back}/>
  }
}

// An object whose height is its smallest measurement lies flat just as it is.
fn is_tipped_over(details: Details) -> Bool {
  (some(height), some(width), some(depth)) =
    (details.height, details.width, details.depth) else panic("a crated object has been measured")
  details.is_flat and min(width, depth) < height
}

// It lies face up, with its top to the left if that's its long way, and otherwise to the back.
view Lying(piece: Piece, crate: Crate, back: F64) {
  details = piece.artwork.details
  (long, short) = (F64(piece.slot.width - 2 * piece.foam), F64(piece.slot.depth - 2 * piece.foam))
  (wide, tall) = face_of(details)
  (width, height, turn) = if tall > wide { (short, long, -90) } else { (long, short, 0) }
  x = F64(crate.outside().width) / 2.0 + back * slant
  y = F64(wall_cm + crate.inside.height) - F64(piece.slot.height) / 2.0 - back * rise

  <g class="lying" transform="matrix(1 0 {-slant} {rise} {x} {y}) rotate({turn})">
    <Silhouette details={details} x={-width / 2.0} y={-height / 2.0} width={width} height={height}/>
  </g>
}

view Standing(piece: Piece, crate: Crate, back: F64) {
  (width, height) = (piece.slot.width - 2 * piece.foam, piece.slot.height - 2 * piece.foam)
  left = F64(crate.outside().width - width) / 2.0
  top = F64(wall_cm + crate.inside.height - piece.foam - height)

  <Silhouette
    details={piece.artwork.details}
    x={left + back * slant}
    y={top - back * rise}
    width={F64(width)}
    height={F64(height)}
  />
}

view Courier(share: F64) {
  <svg
    class="courier"
    role="img"
    aria-label="A courier, 170 cm tall"
    viewBox="0 0 46 170"
    style.width="{share}%"
  >
    <ellipse cx="23" cy="11" rx="9" ry="11"/>
    <path d="M19 24h8l12 5q4 2 4 8l2 50q-3 5-6 0l-3-42-1 45-2 75 4 5H26l-3-74-3 74H9l4-5-2-75-1-45-3 42q-3 5-6 0l2-50q0-6 4-8z"/>
  </svg>
}
