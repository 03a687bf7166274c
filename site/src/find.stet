// A station as it's stored. Whether it's shown is for the band to say. Each state of a table has
// its own copy, which `merged` and `undone` keep in step.
import json { Json }
import ./clouds { Clouds }
import ./likeness { differ }
import ./plane { Plane }
import ./ratio { Switches }
import ./signal { score }

// A view that Seek found, the view that it started from, and the switches that both had.
pub data Find {
  id: Int,
  name: Text,
  plane: Plane,
  start: Plane,
  could_be_chance: Bool = false,
  by_ratio: Switches = [],
  // Which touch-up gave it this view and these switches, or 0 if Seek did. A later one is higher.
  touch_up: Int = 0,
}

pub Find is Json

// One that was read from storage may be damaged.
pub fn Find.fits(self, clouds: Clouds) -> Bool {
  @plane.fits(clouds.dials())
    and @start.fits(clouds.dials())
    and @by_ratio.all(dial => 0 <= dial < clouds.dials())
}

pub spec fn Find.beats_start(self, clouds: Clouds) -> Bool {
  score(clouds.by(@by_ratio).value, @plane) > score(clouds.by(@by_ratio).value, @start)
}

// Each picture has its own switches.
pub spec fn Find.differs_from(self, later: Find, clouds: Clouds) -> Bool {
  differ(
    clouds.both.value,
    clouds.in_both(@plane, @by_ratio),
    clouds.in_both(later.plane, later.by_ratio),
  )
}

// The finds that are carried to a table, and then those that were waiting there, each once. One
// that comes back has the name that it has now, and the angle that it had there unless it has been
// touched up since.
pub fn merged(carried: [Find], waiting: [Find]) -> List<Find> {
  claim every find in carried + waiting {
    any kept in result { kept.id == find.id }
  }

  // A touch-up that's carried never gives way to an earlier view.
  claim every kept in result {
    every find in carried { find.id != kept.id or find.touch_up <= kept.touch_up }
  }

  // One that was waiting keeps its view, unless it gives way to a later touch-up.
  claim every kept in result {
    if waiting.first_where(find => find.id == kept.id) is some(was) {
      kept.has_view_of(was) or kept.touch_up > was.touch_up
    }
  }

  // Each view is one that its own station had, with the switches and the number that it had then.
  claim every kept in result {
    any find in carried + waiting { kept.has_view_of(find) }
  }

  var all = List<Find>()
  for find in carried + waiting {
    if all.any(other => other.id == find.id) { continue }
    named = carried.first_where(other => other.id == find.id and other.is_named()) else find
    as_it_was = waiting.first_where(other => other.id == find.id) else find
    latest = with_latest_view(as_it_was, carried)
    all.push(Find { ..latest, name: named.name })
  }

  all
}

// Takes back touch-up `number`, and any later one of the same station. `formers` has that station
// as it was, if it was among these finds.
pub fn undone(finds: [Find], formers: [Find], number: Int) -> List<Find> {
  claim result.size == finds.size
  claim every at, find in finds {
    if find.touch_up >= number and any former in formers { former.id == find.id } {
      any former in formers { result[at].id == find.id and result[at].has_view_of(former) }
    } else {
      identical(result[at], find)
    }
  }

  finds.map(find => {
    if find.touch_up < number { return find }
    find.with_view_of(formers.first_where(other => other.id == find.id) else find)
  })
}

fn with_latest_view(find: Find, others: [Find]) -> Find {
  later = others.filter(other => other.id == find.id and other.touch_up > find.touch_up)
  find.with_view_of(later.max_by(other => other.touch_up) else find)
}

spec fn Find.has_view_of(self, other: Find) -> Bool {
  @id == other.id
    and identical(@plane, other.plane)
    and @by_ratio == other.by_ratio
    and @touch_up == other.touch_up
}

fn Find.with_view_of(self, other: Find) -> Find {
  Find { ..self, plane: other.plane, by_ratio: other.by_ratio, touch_up: other.touch_up }
}

fn Find.is_named(self) -> Bool { @name.strip_prefix("Station ")?.to_int() is none }
