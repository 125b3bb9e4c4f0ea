// What the date command prints.
import ./days { Day }
import ./kingdom { Kingdom }
import ./layout { indented_table }
import ./seasons
import ./world { World }

// One day, in every calendar, with its moons, cycles and events.
pub fn day_report(world: World, day: Day) -> Text {
  var rows = world.kingdoms.map((_, realm) => kingdom_row(realm, day))
  for _, moon in world.moons { rows.push([moon.name, moon.phase_on(day).label]) }
  for _, cycle in world.cycles {
    if cycle.beat.is_on(day) { rows.push([cycle.name, "today"]) }
  }

  for title in events_on(world, day) { rows.push(["Event", title]) }

  "Day {day}{place_in_campaign(world, day)}\n{indented_table(rows)}"
}

// The titles of the events that hold on a day, in the campaign or not.
fn events_on(world: World, day: Day) -> List<Text> {
  claim every title: Text {
    result.has(title)
      == any _, event in world.events { event.title == title and event.timing.holds(day) }
  }

  var titles = List<Text>()
  for _, event in world.events {
    if event.timing.condition().stretch(day).holds { titles.push(event.title) }
  }

  titles
}

fn place_in_campaign(world: World, day: Day) -> Text {
  campaign = world.campaign else return ""
  match campaign.turns.turn_of(day) {
    some(turn) => ", in turn {turn}"
    none => if day < campaign.turns.first_day() {
      ", before the campaign"
    } else {
      ", after the campaign"
    }
  }
}

fn kingdom_row(realm: Kingdom, day: Day) -> List<Text> {
  date = realm.calendar.date_of(day)
  var notes = List<Text>()
  if realm.regnal_date(day) is not none { notes.push("the year {date.year}") }
  if seasons.season_at(realm.seasons, date) is some(season) { notes.push(season.name) }
  if realm.week is not none and realm.calendar.is_outside_week(day) {
    notes.push("outside the week")
  }

  var row: List<Text> = [realm.name, realm.date_text(day)]
  if not notes.is_empty() { row[1].add(" ({notes.join(", ")})") }
  row
}
