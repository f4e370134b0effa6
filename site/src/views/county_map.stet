// The county from above, for other views to draw on.
import ../books
import ../rules/county { Place }
import ./map_layout { Frame, Label, Patch, half_width, shop_label }

// Both maps reach every customer and supplier, so they keep one scale from day to day.
pub live frame =
  Frame.around((books.season.names.customers + books.season.names.suppliers).map(it => it.place))

// `under` is drawn beneath the shop, and `children` above it.
pub view CountyMap(label: Str, children: view(), under: view() = view() {}, ...svg) {
  bottom = @frame.half_height
  five_miles = 5 * @frame.per_mile

  <svg
    class="county"
    viewBox="{-half_width} {-bottom} {2 * half_width} {2 * bottom}"
    role="img"
    aria-label={label}
    ...
  >
    <Fields rows={bottom / 10}/>
    if books.is_in_made_up_county {
      <path
        class="river"
        d="M-190 -118 C-130 -125 -120 -70 -88 -35 S-95 40 -60 75 S-45 120 -25 145"
      />
      <path class="lake" d="M-222 -142 H-150 C-138 -124 -165 -116 -184 -112 S-196 -84 -222 -88 Z"/>
    }
    <path class="ruler" d="M-208 {bottom - 14} v4 h{five_miles} v-4"/>
    <text class="ruler-label" x={five_miles - 203} y={bottom - 9}>"5 miles"</text>
    under()
    <path class="shop" d="M-8 7 V-2 L0 -9 L8 -2 V7 Z"/>
    <PlaceName label={shop_label}/>
    children()
  </svg>
}

// A patchwork that's the same every time.
view Fields(rows: Int) {
  for row in 0..rows {
    for column in 0..22 {
      crop = (row * row * 7 + column * column * 3 + row * column * 5 + column) % 11
      if crop < 6 {
        <rect
          class="field"
          class.dry={crop < 2}
          x={column * 20 - 219}
          y={row * 20 - rows * 10 + 1}
          width="18"
          height="18"
          rx="1"
        />
      }
    }
  }
}

pub view PlaceName(label: Label) {
  Patch { x, y, across, .. } = label.patch

  <text
    class="place-name"
    x={x}
    y={F64(y) + 3.5}
    textLength={2 * across}
    lengthAdjust="spacingAndGlyphs"
  >
    {label.text}
  </text>
}

// Leads to its address from a marker that had to stand aside.
pub view Tether(place: Place, patch: Patch) {
  (x, y) = (@frame.x_of(place), @frame.y_of(place))

  if (x, y) != (patch.x, patch.y) {
    <path class="tether" d="M{patch.x} {patch.y} L{x} {y}"/>
    <circle class="address" cx={x} cy={y} r="2"/>
  }
}
