// Where things go on a map, so that all of his places are on it and nothing is drawn over anything
// else. The shop is at 0, 0, and y grows to the south.
import unicode
import ../rules/county { Place }

pub const half_width = 220

// `per_mile` is the map's scale.
pub data Frame { per_mile: Int, half_height: Int }

pub fn Frame.around(places: [Place]) -> Frame {
  across = places.map(place => place.east.abs()).max() else 0
  down = places.map(place => place.north.abs()).max() else 0
  per_mile = 190 / max(max(across, down), 5)

  // A crowd needs more room for its circles and names.
  least = if places.size > 30 { half_width } else { 140 }
  Frame { per_mile, half_height: max(down * per_mile + 30, least).ceil_div(20) * 20 }
}

pub fn Frame.x_of(self, place: Place) -> Int { place.east * @per_mile }
pub fn Frame.y_of(self, place: Place) -> Int { -place.north * @per_mile }

// The room that something takes, by its middle and how far it reaches each way.
pub data Patch { x: Int, y: Int, across: Int, down: Int }

fn Patch.overlaps(self, other: Patch) -> Bool {
  (@x - other.x).abs() < @across + other.across and (@y - other.y).abs() < @down + other.down
}

// A patch that covers both.
pub fn Patch.stretched_to(self, other: Patch) -> Patch {
  Patch {
    x: (@x + other.x) / 2,
    y: (@y + other.y) / 2,
    across: max(@across, other.across) + (@x - other.x).abs().ceil_div(2),
    down: max(@down, other.down) + (@y - other.y).abs().ceil_div(2),
  }
}

pub data Label { text: Text, patch: Patch }

// Names are set to this width, so it only has to be near enough to look right.
fn width_of(text: Str) -> Int {
  tenths = text.chars.list().sum(letter => match letter {
    'i' | 'j' | 'l' | 'I' | 'f' | 't' | 'r' | ' ' | '.' | ',' | '\'' | '-' => 29
    'm' | 'w' | 'M' | 'W' | '…' => 85
    'A'..='Z' => 68
    else => 55 * unicode.char_width(letter)
  })

  max(tenths / 10, 2)
}

const longest_name = 24
const half_line = 6

pub const shop_label = Label {
  text: "Shop",
  patch: Patch { x: 0, y: 14, across: 12, down: half_line },
}

// A map that's being filled in.
pub type Layout { frame: Frame, taken: List<Patch> }

pub fn Layout.new(frame: Frame) -> Layout {
  shop = Patch { x: 0, y: -1, across: 8, down: 8 }
  ruler_reach = (5 * frame.per_mile + 42) / 2
  ruler = Patch { x: ruler_reach - 208, y: frame.half_height - 12, across: ruler_reach, down: 7 }
  Layout { frame, taken: [shop, shop_label.patch, ruler] }
}

// Returns false if the patch is off the map, or something is there already.
fn Layout.occupy(edit self, patch: Patch) -> Bool {
  is_free = patch.x.abs() + patch.across <= half_width
    and patch.y.abs() + patch.down <= @frame.half_height
    and not @taken.any(other => other.overlaps(patch))
  if is_free { @taken.push(patch) }
  is_free
}

// Takes the free room that's nearest to what's wanted. It's none if the map is full.
pub fn Layout.place(edit self, wanted: Patch) -> Patch? {
  step = 4
  for ring in 0..=2 * half_width / step {
    for (across, down) in square_ring(ring) {
      moved = Patch { ..wanted, x: wanted.x + across * step, y: wanted.y + down * step }
      if @occupy(moved) { return moved }
    }
  }

  none
}

// The points on a square's edge, from the middles of its sides out to its corners.
fn square_ring(size: Int) -> List<(Int, Int)> {
  List.filled_by(size + 1, along => along).flat_map(along => {
    [(size, along), (-size, along), (size, -along), (-size, -along)].flat_map(((a, b)) => [
      (a, b),
      (b, a),
    ])
  })
}

// A name goes on the side that faces away from the shop, or else wherever there's room beside what
// it names. It's none if there's no room.
pub fn Layout.name(edit self, named: Patch, name: Str) -> Label? {
  text = unicode.truncate(name, longest_name)
  across = width_of(text).ceil_div(2)
  away = if named.y < 0 { -1 } else { 1 }
  rise = (named.down + half_line + 1) * away
  inward = named.x.clamp(across + 1 - half_width, half_width - across - 1) - named.x
  beside = named.across + across + 2
  slide = max(across - named.across, 0)
  for (x, y) in [
    (inward, rise), (inward, -rise), (beside, 0), (-beside, 0),
    (slide, rise), (-slide, rise), (slide, -rise), (-slide, -rise),
  ] {
    patch = Patch { x: named.x + x, y: named.y + y, across, down: half_line }

    // A little more is taken, so that two names don't run together.
    if @occupy(Patch { ..patch, across: across + 1 }) { return Label { text, patch } }
  }

  none
}
