// Compares the printed report with a slow model that works a byte at a time. The model calls none
// of the program's code, and has no union-find.
import random
import ./report
import ./resolution
import ./samples

table Sort | keyword: Str  | size: Int | is_integer: Bool | is_float: Bool {
  short    | "integer*2"   | 2         | true             | false
  long     | "integer"     | 4         | true             | false
  single   | "real"        | 4         | false            | true
  pair     | "complex"     | 8         | false            | true
  flag     | "logical"     | 4         | false            | false
  word     | "character*3" | 3         | false            | false
}

// An array NAME(low:low+rows-1, columns). Areas 0 and 1 are the blocks.
data Array { routine: Int, sort: Sort, low: Int, rows: Int, columns: Int, area: Int, start: Int }

fn Array.end(self) -> Int { @start + @rows * @columns * @sort.size }

// Finds an element by counting through the array.
fn Array.byte_of(self, row: Int, column: Int) -> Int? {
  var byte = @start
  for j in 1..=@columns {
    for i in @low..@low + @rows {
      if (i, j) == (row, column) { return byte }
      byte += @sort.size
    }
  }

  none
}

const block_count = 2

type Model {
  lines: List<Text> = [],
  arrays: List<Array> = [],
  refused_lines: List<Int> = [],
  disputed: List<Size> = [],
}

fn Model.add_routine(edit self, routine: Int, edit rng: random.Rng) {
  @lines.push("subroutine r{routine}")
  first = @arrays.size
  var filled = [0; block_count]
  for number in first..first + 1 + rng.below(6) {
    var array = Array {
      routine,
      sort: Sort.all[rng.below(Sort.all.size)],
      low: rng.below(3) - 1,
      rows: 1 + rng.below(3),
      columns: 1 + rng.below(2),
      area: block_count + number,
      start: 0,
    }

    @lines.push(
      "{array.sort.keyword} v{number}({array.low}:{array.low + array.rows - 1}, {array.columns})"
    )
    block = rng.below(5)
    if block < block_count {
      @lines.push("common /b{block}/ v{number}")
      (array.area, array.start) = (block, filled[block])
      filled[block] = array.end()
    }

    @arrays.push(array)
  }

  for _ in 0..rng.below(@arrays.size - first) {
    (a, a_text, a_byte) = @pick_element(first, edit rng)
    (b, b_text, b_byte) = @pick_element(first, edit rng)
    @lines.push("equivalence ({a_text}, {b_text})")
    if not (a_byte is some(at) and b_byte is some(other) and @overlay(a, b, at - other)) {
      @refused_lines.push(@lines.size)
      @disputed.extend([a, b])
    }
  }

  @lines.push("end")
}

// Now and then the element is out of bounds.
fn Model.pick_element(self, first: Size, edit rng: random.Rng) -> (Size, Text, Int?) {
  number = first + rng.below(@arrays.size - first)
  array = @arrays[number]
  row = array.low + if rng.below(20) == 0 { array.rows } else { rng.below(array.rows) }
  column = 1 + rng.below(array.columns)
  (number, "v{number}({row}, {column})", array.byte_of(row, column))
}

// Moves b's area into a's, `shift` bytes along, or a's into b's, if the result is allowed.
fn Model.overlay(edit self, a: Size, b: Size, shift: Int) -> Bool {
  (kept, moved) = (@arrays[a].area, @arrays[b].area)
  if kept == moved { return shift == 0 }
  if moved < block_count { return kept >= block_count and @overlay(b, a, -shift) }
  if kept < block_count and @arrays.any(array => array.area == moved and array.start + shift < 0) {
    return false
  }

  for edit array in @arrays {
    if array.area == moved { (array.area, array.start) = (kept, array.start + shift) }
  }

  true
}

// Returns a sorted list of all that the report should say. An area is named by its lowest-numbered
// array, and its bytes are counted from its first.
fn Model.facts(self) -> List<Text> {
  var facts = @refused_lines.map(line => "line {line} is refused")
  for area in Set.of(@arrays.map(array => array.area)) {
    numbers = List.filled_by(@arrays.size, n => n).filter(n => @arrays[n].area == area)
    inside = numbers.map(n => @arrays[n])
    if area >= block_count and inside.size == 1 { continue }
    origin = inside.map(array => array.start).min() else panic("an area has an array")
    end = inside.map(array => array.end()).max() else panic("an area has an array")
    for n in numbers {
      facts.push(
        "{numbers[0]}: {n} is at {@arrays[n].start - origin}-{@arrays[n].end() - origin - 1}"
      )
    }

    may_divide = area < block_count and not @disputed.any(n => numbers.has(n))
    for byte in origin..end {
      here = numbers.filter(n => @arrays[n].start <= byte < @arrays[n].end())
      is_flagged =
        here.any(n => @arrays[n].sort.is_integer) and here.any(n => @arrays[n].sort.is_float)
      if here.size > 1 {
        facts.push("{numbers[0]}: {byte - origin} has {here}, {is_flagged}")
      }

      if may_divide and byte > 0 and not inside.any(array => array.start < byte < array.end()) {
        facts.push("{numbers[0]}: divide at {byte}")
      }
    }
  }

  facts.sorted()
}

fn number_in(text: Str) -> Int { text.to_int() else panic("{text} isn't a number") }

// Returns the 7 of V7(1,2) or R0.V7(1,2).
fn array_number(text: Str) -> Int { number_in((text.cut('V').1 else "").cut('(').0) }

fn printed_facts(text: Str) -> List<Text> {
  var facts = List<Text>()
  for section in text.split_text("\n\n") {
    if section.strip_prefix("f:") is some(rest) {
      facts.push("line {rest.cut(':').0} is refused")
      continue
    }

    rows = section.lines().map(line => line.words().list())
    name = rows
        .filter(row => row.has("in") and row[0] != "Local")
        .map(row => array_number(row[2]))
        .min()
      else continue
    for row in rows {
      if row[0] == "Can" {
        for byte in row[5..] { facts.push("{name}: divide at {byte.trim_suffix(",")}") }
      }

      (first, some(last)) = row[0].cut('-') else continue
      if row.has("in") {
        facts.push("{name}: {array_number(row[2])} is at {row[0]}")
        continue
      }

      here = row.filter(word => word.contains(".V")).map(array_number).sorted()
      for byte in number_in(first)..=number_in(last) {
        facts.push("{name}: {byte} has {here}, {row.has("FLOAT")}")
      }
    }
  }

  facts.sorted()
}

// Returns the report.
fn compare(seed: u64) -> Text {
  var rng = random.new(seed), model = Model {}, text = ""
  for routine in 0..1 + rng.below(3) { model.add_routine(routine, edit rng) }
  found = samples.read(model.lines.join(";"))
  report.write(found, resolution.resolve(found), bytes => text.add(bytes.utf8_lossy()))
  expect printed_facts(text) == model.facts()
  text
}

test "the report agrees with the model" (seed: u64) { _ = compare(seed) }

test "the model's programs reach every kind of finding" {
  reports = List.filled_by(300, seed => compare(u64(seed)))
  for finding in [
    "itself", "share storage", "before /B", "out of bounds", "FLOAT", "Can be", "Local",
  ] {
    expect reports.count(text => text.contains(finding)) >= 10
  }
}
