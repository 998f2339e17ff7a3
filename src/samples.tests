import ./listing { Listing }
import ./reader { Reader }
import ./scope { Spacing }

// Reads a free-form file called f, whose lines are separated by semicolons.
pub fn read(lines: Str, spacing: Spacing = :packed) -> Listing {
  var reader = Reader(spacing)
  reader.add_file("f", lines.replace(";", "\n"), :free)
  reader.finish()
}
