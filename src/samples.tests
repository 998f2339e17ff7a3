import ./listing { Listing }
import ./reader { Reader }

// Reads a free-form file called f, whose lines are separated by semicolons.
pub fn read(lines: Str) -> Listing {
  var reader = Reader()
  reader.add_file("f", lines.replace(";", "\n"), :free)
  reader.finish()
}
