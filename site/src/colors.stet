// Colors the dots by a column of words. Left to itself, color comes in as a station does, as on an
// old television, using the column that the station keeps apart.
import ./band { Station }
import ./dataset { Column }
import ./grouping { Grouping }
import ./likeness { likeness }
import ./paint
import ./shadow
import ./stations
import ./tuner

type Choice = automatic | plain | by(column: Int)

var choice = Choice.automatic

live groupings = grouping.all_in(tuner.table)

// Each station that keeps a column's groups apart, by its id.
pub live sorted_by: Map<Int, (Station, Grouping)> = match_stations()

// The grouping in use, and how strong its colors are, from 0 to 1.
live tint: (Grouping, F64)? = match @choice {
  :automatic => nearest_station()
  :plain => none
  :by(column) => @groupings.first_where(each => each.column == column).map(found => (found, 1.0))
}

pub live inks = if @tint is some((grouping, strength)) {
  paint.inks_for(grouping, strength)
} else {
  paint.Inks {}
}

// A column's position means nothing in another table.
pub fn reset() { @choice = :automatic }

// After an edit, a chosen column is known by its name. A renamed one is known by its position.
pub fn follow(before: [Column]) {
  :by(position) = @choice else return
  (columns, name) = (tuner.table.columns, before[position].name)
  namesakes = columns.filter(column => column.name == name).map(column => column.position)
  moved = if namesakes is [only] { only } else { position }
  is_there = not namesakes.is_empty() or columns.size == before.size
  @choice = if is_there and @groupings.any(each => each.column == moved) {
    :by(moved)
  } else {
    :automatic
  }
}

fn match_stations() -> Map<Int, (Station, Grouping)> {
  var matches = Map<Int, (Station, Grouping)>()
  for station in stations.band.stations {
    dots = shadow.picture(station.cloud.value, station.find.plane)
    if grouping.shown_by(dots, @groupings) is some(shown) {
      matches[station.find.id] = (station, shown)
    }
  }

  matches
}

fn nearest_station() -> (Grouping, F64)? {
  (nearest, shown) = try @sorted_by.values().max_by(((station, _)) => nearness_of(station))
  strength = (nearness_of(nearest) - 0.7) / 0.25
  if strength > 0.0 { (shown, min(strength, 1.0)) } else { none }
}

// This goes by the dials and the station's own switches, so flipping one leaves the colors.
fn nearness_of(station: Station) -> F64 {
  likeness(station.cloud.value, station.find.plane, tuner.angle)
}

fn choices() -> List<(Choice, Text)> {
  var all: List<(Choice, Text)> = [(:automatic, "As stations come in")]
  for each in @groupings { all.push((:by(each.column), "By {each.name}")) }
  all.push((:plain, "None"))
  all
}

pub view ColorKey() {
  live options = choices()
  live chosen = @options.find_where(option => option.0 == @choice) else 0

  if not @groupings.is_empty() {
    <section class="panel" aria-label="Color">
      <header>
        <h2>"Color"</h2>
        <select aria-label="Color by" value={@chosen} on.change={@choice = @options[value].0}>
          for index, (_, label) in @options key index { <option value={index}>{label}</option> }
        </select>
      </header>
      <ul class="key">
        if @tint is some((grouping, _)) {
          for index, group in grouping.groups key index {
            rgb = paint.swatch(index)
            <li>
              <span class="swatch" style.background-color="rgb({rgb[0]} {rgb[1]} {rgb[2]})"></span>
              {if group.is_empty() { "(blank)" } else { group }}
            </li>
          }
        }
      </ul>
    </section>
  }
}
