// Each form of object, drawn in a square of 100 units that's stretched to its measurements.
import ../rules/artworks { Details, Form }

table outline(form: Form) -> Literal {
  :plaque  => "M2 0H98L100 100H0Z"
  :head    => "M28 8Q50-6 72 8Q82 22 80 44L78 56 82 88 100 94V100H0V94L18 88 22 56 20 44Q18 22 28 8Z"
  :figure  => "M50 0Q68 2 68 13L62 22 86 28 100 56 86 58 73 38 70 52 88 80H68V94L82 100H54L52 80H48L46 100H18L32 94V80H12L30 52 27 38 14 58 0 56 14 28 38 22 32 13Q32 2 50 0Z"
  :animal  => "M5 10L7 0 12 6H17L22 0 24 12 29 32Q50 38 76 33Q86 33 89 42Q97 40 93 14L97 13Q104 48 90 53L91 74 93 100H80L83 93 77 70Q56 74 36 68L33 100H19L23 93 19 62 13 38 3 34 0 23Z"
  :bird    => "M17 10L15 2 21 5 25 0 29 6Q34 14 36 30Q48 40 62 36Q64 8 84 8Q100 12 100 44Q94 30 88 30Q94 46 86 60Q82 50 78 52Q70 68 56 70V82H80V100H20V82H42V70Q16 62 14 34L15 26 10 28 12 20 0 17Z"
  :tusk    => "M4 26C30 84 70 80 100 0C84 98 30 128 0 64Z"
  :pendant => "M16 12L22 0 32 8 41 0 50 7 59 0 68 8 78 0 84 12Q92 30 90 44H100V58H88Q82 100 50 100Q18 100 12 58H0V44H10Q8 30 16 12Z"
  :bell    => "M34 22Q32 0 50 0Q68 0 66 22H76L88 84 100 100H0L12 84 24 22ZM43 22H57Q58 8 50 8Q42 8 43 22Z"
  :staff   => "M50 0Q104 14 98 32Q88 52 60 62V78Q86 83 82 91Q74 100 50 100Q26 100 18 91Q14 83 40 78V62Q12 52 2 32Q-4 14 50 0Z"
  :other   => "M12 0H88Q100 0 100 8V92Q100 100 88 100H12Q0 100 0 92V8Q0 0 12 0Z"
}

table engraving(form: Form) -> Literal {
  :plaque  => "M50 13a8 7 0 1 0 .1 0M39 33H61L58 58 66 80H34L42 58ZM43 80V93M57 80V93M39 35 28 56M61 35 75 44V16M14 12V24M7 18H21M14 74V86M7 80H21M86 74V86M79 80H93"
  :head    => "M22 25Q50 17 78 25M30 37q7-5 14 0q-7 3-14 0M56 37q7-5 14 0q-7 3-14 0M44 49H56M22 58H78M21 66H79M20 74H80M19 82H81"
  :figure  => "M33 10H67M38 22H62M32 27Q50 38 68 27M30 52H70M24 62H76M18 72H82"
  :animal  => "M7 18h4M20 40h3M30 50h3M40 44h3M44 60h3M52 48h3M60 60h3M64 44h3M74 54h3M80 44h3M25 66h3M84 70h3"
  :bird    => "M20 14h3M30 42Q48 62 70 44M40 44Q50 52 60 44M70 34Q72 18 86 18M20 91H80"
  :tusk    => "M12 42 9 78M22 55 20 89M33 63V95M44 65 46 94M55 63 58 87M66 56 69 75M77 44 79 59"
  :pendant => "M14 22H86M24 46q9-7 18 0q-9 4-18 0M58 46q9-7 18 0q-9 4-18 0M42 28V38M58 28V38M43 65H57M38 79Q50 84 62 79"
  :bell    => "M23 31H77M13 82H87M50 42 64 56 50 70 36 56Z"
  :staff   => "M50 8V60M26 28H74M50 85a12 3 0 1 0 .1 0"
  :other   => "M0 14H100M0 86H100M50 26 80 50 50 74 20 50ZM50 40 63 50 50 60 37 50Z"
}

// This goes inside an SVG, with its top left corner at `x` and `y`.
pub view Silhouette(details: Details, x: F64, y: F64, width: F64, height: F64) {
  <g
    class="silhouette {details.material.name}"
    transform="translate({x} {y}) scale({width / 100.0} {height / 100.0})"
  >
    <path class="outline" d={outline(details.form)}/>
    <path class="engraving" d={engraving(details.form)}/>
  </g>
}

// How wide and how tall the side that's drawn is, with a guess for what hasn't been measured.
pub fn face_of(details: Details) -> (F64, F64) {
  (F64(max(details.width else 8, details.depth else 0.1)), F64(details.height else 10))
}

// A small picture for a list, in the object's own proportions if those are known.
pub view Thumbnail(details: Details) {
  (wide, tall) = face_of(details)
  scale = 30.0 / max(tall, wide)
  (width, height) = (max(wide * scale, 5.0), max(tall * scale, 5.0))

  <svg class="thumbnail" viewBox="-16 -16 32 32" aria-hidden="true">
    <Silhouette details={details} x={-width / 2.0} y={-height / 2.0} width={width} height={height}/>
  </svg>
}
