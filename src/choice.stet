// Which routines the map is narrowed to.

// It keeps the routines that aren't chosen, so `Choice {}` has them all.
pub data Choice { unchosen: Set<Size> = Set() }

// The names are sorted, and none is repeated.
pub data UnknownRoutines { names: List<Text> }

// Case is ignored. With no names, every routine is chosen.
pub fn Choice.of(routines: [Text], names: [Text]) -> Choice fails UnknownRoutines {
  claim fails == any name in names {
    every routine in routines { routine != name.upper_ascii() }
  }

  claim if succeeds {
    every number: Size {
      result.has(number)
        == (names.is_empty()
          or number >= routines.size
          or any name in names { name.upper_ascii() == routines[number] })
    }
  }

  if names.is_empty() { return Choice {} }
  known = Set.of(routines)
  var unknown = names.filter(name => not known.has(name.upper_ascii()))
  if not unknown.is_empty() {
    unknown.sort()
    unknown.dedup()
    fail UnknownRoutines { names: unknown }
  }

  wanted = Set.of(names.map(name => name.upper_ascii()))
  var unchosen = Set<Size>()
  for number, routine in routines {
    if not wanted.has(routine) { unchosen.add(number) }
  }

  Choice { unchosen }
}

pub fn Choice.has_all(self) -> Bool { @unchosen.is_empty() }

pub fn Choice.has(self, routine: Size) -> Bool { not @unchosen.has(routine) }
