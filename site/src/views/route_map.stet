// A day's round trip, drawn on the county.
import ../rules/county { Place, shop }
import ../rules/trip { Trip }
import ../words
import ./county_map { CountyMap, PlaceName, Tether }
import ./map_layout { Frame, Label, Layout, Patch }

const marker_spacing = 17

// Each leg goes east or west, and then north or south.
fn path_through(places: [Place], frame: Frame) -> Text {
  "M0 0" + (places + [shop]).map(place => " H{frame.x_of(place)} V{frame.y_of(place)}").join("")
}

// Returns where each stop's marker goes, and the names that there's room for.
fn lay_out(trip: Trip, frame: Frame) -> (List<Patch>, List<Label>) {
  places = trip.places()
  var layout = Layout(frame), markers = List<Patch>(), labels = List<Label>()
  for index, place in places {
    // Stops at one address stand side by side.
    earlier = places[..index].count(other => other == place)
    together = places.count(other => other == place)
    x = frame.x_of(place) + (2 * earlier + 1 - together) * marker_spacing / 2
    wanted = Patch { x, y: frame.y_of(place), across: 8, down: 9 }
    markers.push(layout.place(wanted) else panic("a map has room for five stops"))
  }

  // Stops that have one name at one address are named once.
  named = trip.charges.map(charge => (words.stop_name(charge), charge.stop.place))
  for index, stop in named {
    if named[..index].has(stop) { continue }
    last = named.find_last_where(other => other == stop) else index
    if layout.name(markers[index].stretched_to(markers[last]), stop.0) is some(label) {
      labels.push(label)
    }
  }

  (markers, labels)
}

pub view RouteMap(trip: Trip) {
  live places = trip.places()
  live road = path_through(@places, county_map.frame)
  live layout = lay_out(trip, county_map.frame)

  <CountyMap label="A map of the day's round trip">
    view under() {
      <path class="road" d={@road}/>
      <path class="center-line" d={@road}/>
      for index, patch in @layout.0 key index { <Tether place={@places[index]} patch={patch}/> }
    }
    for index, label in @layout.1 key index { <PlaceName label={label}/> }
    for index, patch in @layout.0 key index {
      <g class="marker stop-{index}">
        <circle cx={patch.x} cy={patch.y} r="9"/>
        <text x={patch.x} y={F64(patch.y) + 3.5}>{words.letter(index)}</text>
      </g>
    }
  </CountyMap>
}
