// The terms that report.stet's claims are stated in. What ought to be written is worked out here
// from each variable's solved place, apart from the code, so that one slip can't change both.
import ./areas {
  Area, is_chosen, is_disputed, is_shared, names_only_chosen, root_of, shows, shows_only_declared,
  start_of,
}
import ./choice { Choice }
import ./listing { Listing, is_aligned }
import ./overlaps { covers }
import ./resolution { Resolution }
import ./spans { Span }
import ./wording { HiddenFlags }

// Each `wrote_every` is the body of a claim on `report.write`, whose comment puts it in words.
pub spec fn wrote_every_map(listing: Listing, resolved: Resolution, choice: Choice) -> Bool {
  every number in 0..listing.variables.size {
    if is_shared(listing, resolved, number) and is_chosen(listing, choice, number) {
      wrote_variables(root_of(listing, resolved, number))
    }
  }
}

pub spec fn wrote_every_division(listing: Listing, resolved: Resolution, choice: Choice) -> Bool {
  every number in 0..listing.variables.size {
    if is_boundary(listing, resolved, number)
        and has_chosen_variable(listing, resolved, choice, root_of(listing, resolved, number)) {
      wrote_division(root_of(listing, resolved, number), start_of(listing, resolved, number))
    }
  }
}

pub spec fn wrote_every_alias(listing: Listing, resolved: Resolution, choice: Choice) -> Bool {
  every root: Size {
    every byte: Int {
      if is_aliased(listing, resolved, choice, root, byte) { wrote_alias(root, byte) }
    }
  }
}

pub spec fn wrote_every_flag(listing: Listing, resolved: Resolution, choice: Choice) -> Bool {
  every root: Size {
    every byte: Int {
      if has_integer_and_float(listing, resolved, Choice {}, root, byte) {
        if has_integer_and_float(listing, resolved, choice, root, byte) {
          wrote_alias(root, byte)
        } else {
          wrote_hidden_flag(root, byte)
        }
      }
    }
  }
}

pub spec fn wrote_every_warning(listing: Listing, resolved: Resolution) -> Bool {
  every number in 0..listing.variables.size {
    if needs_warning(listing, resolved, number) {
      wrote_warning(root_of(listing, resolved, number))
        or wrote_hidden_warning(root_of(listing, resolved, number))
    }
  }
}

pub spec fn wrote_variables(root: Int) -> Bool {
  any wording.write_variables(_, area, _) returned _ { area.root == root }
}

pub spec fn wrote_division(root: Int, byte: Int) -> Bool {
  any wording.write_division_rows(area, bytes, _, _) returned _ {
    area.root == root and any each in bytes { each == byte }
  }
}

pub spec fn wrote_alias(root: Int, byte: Int) -> Bool {
  any wording.write_alias_row(_, area, stretch, _, _) returned _ {
    area.root == root and stretch.start <= byte < stretch.end
  }
}

spec fn wrote_hidden_flag(root: Int, byte: Int) -> Bool {
  any wording.write_hidden_flags(hidden_flags, _) returned _ { lists(hidden_flags, root, byte) }
}

pub spec fn lists(hidden_flags: [HiddenFlags], root: Int, byte: Int) -> Bool {
  any area in hidden_flags { area.root == root and covers(area.runs, byte) }
}

pub spec fn wrote_warning(root: Int) -> Bool {
  any wording.write_warning(_, area, _, _) returned _ { area.root == root }
}

spec fn wrote_hidden_warning(root: Int) -> Bool {
  any wording.write_hidden_warnings(_, blocks, _) returned _ {
    any block in blocks { block == root }
  }
}

// Whether a chosen routine has a variable in the area that has this root.
pub spec fn has_chosen_variable(
  listing: Listing,
  resolved: Resolution,
  choice: Choice,
  root: Int,
) -> Bool {
  any number in 0..listing.variables.size {
    root_of(listing, resolved, number) == root and is_chosen(listing, choice, number)
  }
}

// Whether a variable is in a block, and starts off a multiple of its alignment.
pub spec fn needs_warning(listing: Listing, resolved: Resolution, number: Int) -> Bool {
  variable = listing.variables.get(number) else return false
  root_of(listing, resolved, number) < listing.blocks.size
    and not is_aligned(variable, start_of(listing, resolved, number))
}

// Whether the block that has this root isn't shown, and has a variable that isn't aligned.
pub spec fn is_warning_hidden(
  listing: Listing,
  resolved: Resolution,
  choice: Choice,
  root: Int,
) -> Bool {
  not has_chosen_variable(listing, resolved, choice, root)
    and any number in 0..listing.variables.size {
      root_of(listing, resolved, number) == root and needs_warning(listing, resolved, number)
    }
}

// Whether a variable takes up a byte of the area that has this root.
spec fn is_on(listing: Listing, resolved: Resolution, number: Int, root: Int, byte: Int) -> Bool {
  variable = listing.variables.get(number) else return false
  start = start_of(listing, resolved, number)
  root_of(listing, resolved, number) == root and start <= byte < start + variable.size
}

// Whether a division before this byte would leave part of a variable on each side.
pub spec fn cuts(listing: Listing, resolved: Resolution, root: Int, byte: Int) -> Bool {
  any number in 0..listing.variables.size {
    is_on(listing, resolved, number, root, byte - 1)
      and is_on(listing, resolved, number, root, byte)
  }
}

// Whether a variable from this byte on is aligned, but wouldn't be if counted from the byte.
pub spec fn misaligns(listing: Listing, resolved: Resolution, root: Int, byte: Int) -> Bool {
  any number, variable in listing.variables {
    start = start_of(listing, resolved, number)
    root_of(listing, resolved, number) == root
      and start >= byte
      and is_aligned(variable, start)
      and not is_aligned(variable, start - byte)
  }
}

// Whether a variable starts inside a block that has no contradiction, and no other is cut there.
pub spec fn is_boundary(listing: Listing, resolved: Resolution, number: Int) -> Bool {
  root = root_of(listing, resolved, number)
  start = start_of(listing, resolved, number)
  root < listing.blocks.size
    and not is_disputed(listing, resolved, root, listing.overlays.size)
    and start > 0
    and not cuts(listing, resolved, root, start)
}

// Whether two chosen variables that differ in name, place, type or bounds share a byte.
pub spec fn is_aliased(
  listing: Listing,
  resolved: Resolution,
  choice: Choice,
  root: Int,
  byte: Int,
) -> Bool {
  any first, one in listing.variables {
    any second, other in listing.variables {
      is_on(listing, resolved, first, root, byte)
        and is_on(listing, resolved, second, root, byte)
        and choice.has(one.routine)
        and choice.has(other.routine)
        and (one.name != other.name
          or one.shape != other.shape
          or start_of(listing, resolved, first) != start_of(listing, resolved, second))
    }
  }
}

pub spec fn has_integer_and_float(
  listing: Listing,
  resolved: Resolution,
  choice: Choice,
  root: Int,
  byte: Int,
) -> Bool {
  (any number, variable in listing.variables {
    variable.shape.scalar.kind is :integer
      and choice.has(variable.routine)
      and is_on(listing, resolved, number, root, byte)
  })
    and any number, variable in listing.variables {
      variable.shape.scalar.kind is :real | :complex
        and choice.has(variable.routine)
        and is_on(listing, resolved, number, root, byte)
    }
}

// Whether a byte has an integer and a float, but the chosen routines alone don't put both there.
pub spec fn is_flag_hidden(
  listing: Listing,
  resolved: Resolution,
  choice: Choice,
  root: Int,
  byte: Int,
) -> Bool {
  has_integer_and_float(listing, resolved, Choice {}, root, byte)
    and not has_integer_and_float(listing, resolved, choice, root, byte)
}

// Whether a stretch's spans show every chosen variable that's on a byte, and no other.
pub spec fn lists_all_on(
  listing: Listing,
  resolved: Resolution,
  choice: Choice,
  area: Area,
  covering: [Span],
  byte: Int,
) -> Bool {
  (every number in 0..listing.variables.size {
    if is_on(listing, resolved, number, area.root, byte) and is_chosen(listing, choice, number) {
      any span in covering { shows(listing, resolved, area.views, span, number) }
    }
  })
    and every span in covering {
      span.start <= byte < span.end
        and shows_only_declared(listing, resolved, area.views, span, area.root)
        and area.views.get(span.owner) is some(view)
        and names_only_chosen(listing, choice, view)
    }
}
