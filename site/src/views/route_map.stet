// A day's round trip, drawn on the county.
import ../rules/county { Place, shop }
import ../rules/trip { Trip }
import ../words
import ./county_map { CountyMap, PlaceName, x_of, y_of }

const marker_spacing = 17

// Each leg goes east or west, and then north or south.
fn path_through(places: [Place]) -> Text {
  "M0 0" + (places + [shop]).map(place => " H{x_of(place)} V{y_of(place)}").join("")
}

pub view RouteMap(trip: Trip) {
  live places = trip.places()

  <CountyMap label="A map of the day's round trip">
    view under() {
      <path class="road" d={path_through(@places)}/>
      <path class="center-line" d={path_through(@places)}/>
    }
    for index, charge in trip.charges key index {
      place = charge.stop.place

      // Stops at one address stand side by side, under one name.
      earlier = @places[..index].count(other => other == place)
      together = @places.count(other => other == place)
      x = x_of(place) + (2 * earlier + 1 - together) * marker_spacing / 2
      if earlier == 0 {
        <PlaceName place={place} clearance={9.0} name={words.stop_name(charge)}/>
      }
      <g class="marker stop-{index}">
        <circle cx={x} cy={y_of(place)} r="9"/>
        <text x={x} y={F64(y_of(place)) + 3.5}>{words.letter(index)}</text>
      </g>
    }
  </CountyMap>
}
