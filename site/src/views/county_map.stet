// The county from above, for other views to draw on. A mile is ten units, and the shop is at 0, 0.
import ../rules/county { Place }

pub fn x_of(place: Place) -> Int { place.east * 10 }
pub fn y_of(place: Place) -> Int { place.north * -10 }

// `under` is drawn beneath the shop, and `children` above it.
pub view CountyMap(label: Str, children: view(), under: view() = view() {}, ...svg) {
  <svg class="county" viewBox="-220 -140 440 280" role="img" aria-label={label} ...>
    <Fields/>
    <path class="river" d="M-190 -118 C-130 -125 -120 -70 -88 -35 S-95 40 -60 75 S-45 120 -25 145"/>
    <path class="lake" d="M-222 -142 H-150 C-138 -124 -165 -116 -184 -112 S-196 -84 -222 -88 Z"/>
    <path class="ruler" d="M-208 126 v4 h50 v-4"/>
    <text class="ruler-label" x="-153" y="131">"5 miles"</text>
    under()
    <path class="shop" d="M-8 7 V-2 L0 -9 L8 -2 V7 Z"/>
    <PlaceName place={county.shop} clearance={7.0} name="Shop"/>
    children()
  </svg>
}

// A patchwork that's the same every time.
view Fields() {
  for row in 0..14 {
    for column in 0..22 {
      crop = (row * row * 7 + column * column * 3 + row * column * 5 + column) % 11
      if crop < 6 {
        <rect
          class="field"
          class.dry={crop < 2}
          x={column * 20 - 219}
          y={row * 20 - 139}
          width="18"
          height="18"
          rx="1"
        />
      }
    }
  }
}

// A name goes on the side that faces away from the shop, which keeps it clear of its neighbors.
pub view PlaceName(place: Place, clearance: F64, name: Str) {
  shift = if place.north > 0 { -clearance - 4.0 } else { clearance + 10.0 }

  <text class="place-name" x={x_of(place)} y={F64(y_of(place)) + shift}>{name}</text>
}
