// How long it takes to get back to base from each location.

import ./names
import ./shift { Minutes }

pub type TravelTable { minutes_by_key: Map<Text, Minutes> }

pub data ConflictingLocation { location: Text }

pub ConflictingLocation is Shown {
  fn text(self) -> Text { "the travel table has two different times for {@location}" }
}

// Takes each location with its minutes back to base. List the base too, with 0.
pub fn TravelTable.new(locations: [(Text, Minutes)]) -> TravelTable fails ConflictingLocation {
  claim if succeeds {
    every (location, minutes) in locations { result.minutes_from(location) == minutes }
  }

  var minutes_by_key = Map<Text, Minutes>()
  for (location, minutes) in locations {
    if minutes_by_key.get_or_insert(names.key(location), minutes) != minutes {
      fail ConflictingLocation { location }
    }
  }

  TravelTable { minutes_by_key }
}

// Returns none if the location isn't in the table.
pub fn TravelTable.minutes_from(self, location: Str) -> Minutes? {
  claim if result is some(minutes) { minutes <= @longest() }

  @minutes_by_key.get(names.key(location))
}

// The minutes back from the farthest location.
internal fn TravelTable.longest(self) -> Minutes { @minutes_by_key.values().max() else 0 }

test "a location is found however it's typed" {
  travel = TravelTable([("Stage 4", 0), ("Vasquez Rocks", 45), ("stage 4", 0)])
  expect travel.minutes_from("VASQUEZ  ROCKS") == 45
  expect travel.minutes_from("Stage 4") == 0
  expect travel.minutes_from("Stage 5") is none
  expect travel.longest() == 45
}

expect TravelTable([("Pier", 20), ("pier", 25)]) fails ConflictingLocation { location: "pier" }
expect TravelTable([(`Halle "A"`, 30), ("Halle 'A'", 40)]) fails ConflictingLocation { .. }
