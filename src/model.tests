// Compares the printed report with a slow model that works a byte at a time. The model calls none
// of the program's code, and has no union-find.
import random
import ./programs { Declared, Named, Pinned, Program, alignment_of, bracketed }
import ./samples

// Lists a variable's elements in the order that they're stored.
fn elements_of(variable: Declared) -> List<List<Int>> {
  var elements: List<List<Int>> = [[]]
  for dimension in variable.dimensions {
    var longer = List<List<Int>>()
    for subscript in dimension.low..=dimension.high {
      for element in elements { longer.push(element + [subscript]) }
    }

    elements = longer
  }

  elements
}

fn size_of(variable: Declared) -> Int { elements_of(variable).size * variable.sort.size }

// Finds an element by counting through its variable. Returns none if it's out of bounds.
fn byte_of(program: Program, element: Named) -> Int? {
  if element.subscripts.is_empty() { return 0 }
  variable = program.variables[element.variable]
  (try elements_of(variable).find(element.subscripts)) * variable.sort.size
}

fn declaration(variable: Declared) -> Text {
  bounds = variable.dimensions.map(d => if d.low == 1 { "{d.high}" } else { "{d.low}:{d.high}" })
  "{variable.sort.shown} {bracketed(variable.name, bounds)}"
}

fn counted(count: Int, noun: Str) -> Text {
  if count == 1 { "1 {noun}" } else { "{count} {noun}s" }
}

fn listed(bytes: [Int]) -> Text {
  "{if bytes.size == 1 { "byte" } else { "bytes" }} {bytes.map(byte => "{byte}").join(", ")}"
}

type Storage = block(Text) | local(Size)

// A variable's bytes. They may start below 0 in local storage.
data Placed { storage: Storage, start: Int, end: Int }

// There's a place for each variable, and a verdict for each overlay. If no routine is chosen, all
// are shown.
type Model {
  program: Program,
  is_padded: Bool,
  chosen: List<Int>,
  places: List<Placed>,
  is_accepted: List<Bool> = [],
}

fn Model.new(program: Program, is_padded: Bool, chosen: [Int] = []) -> Model {
  var model = Model {
    program,
    is_padded,
    chosen,
    places: List.filled_by(program.variables.size, number => {
      Placed { storage: :local(number), start: 0, end: size_of(program.variables[number]) }
    }),
  }

  var filled = Map<(Int, Text), Int>()
  for member in program.members {
    variable = program.variables[member.variable]
    edit end = filled.get_or_insert((variable.routine, member.block), 0)
    while is_padded and end % alignment_of(variable.sort) != 0 { end += 1 }
    model.move(:local(member.variable), :block(member.block), end)
    end = model.places[member.variable].end
  }

  for overlay in program.overlays {
    is_accepted = model.try_overlay(overlay)
    model.is_accepted.push(is_accepted)
  }

  model
}

fn Model.move(edit self, from: Storage, to: Storage, shift: Int) {
  for edit place in @places {
    if place.storage == from {
      place = Placed { storage: to, start: place.start + shift, end: place.end + shift }
    }
  }
}

// Moves one element's storage onto the other's, if the result is allowed.
fn Model.try_overlay(edit self, overlay: Pinned) -> Bool {
  (kept, moved) = (@places[overlay.first.variable], @places[overlay.second.variable])
  kept_byte = byte_of(@program, overlay.first) else return false
  moved_byte = byte_of(@program, overlay.second) else return false
  shift = (kept.start + kept_byte) - (moved.start + moved_byte)
  if kept.storage == moved.storage { return shift == 0 }
  if moved.storage is :block(_) {
    return kept.storage is :local(_)
      and @try_overlay(Pinned { ..overlay, first: overlay.second, second: overlay.first })
  }

  if kept.storage is :block(_)
      and @places.any(place => place.storage == moved.storage and place.start + shift < 0) {
    return false
  }

  @move(moved.storage, kept.storage, shift)
  true
}

// Returns the numbers of the overlays that are refused.
fn Model.refused(self) -> List<Size> {
  List
    .filled_by(@is_accepted.size, number => Size(number))
    .filter(number => not @is_accepted[number])
}

// A row of the variables, whose bytes are counted from the area's first.
data Row { variable: Declared, start: Int, end: Int, routines: List<Text> }

fn Model.shows(self, number: Size) -> Bool {
  @chosen.is_empty() or @chosen.has(@program.variables[number].routine)
}

fn Model.rows(self, storage: Storage, is_listed: fn(Size) -> Bool) -> List<Row> {
  inside = @program.mentioned.filter(number => @places[number].storage == storage)
  origin = inside.map(number => @places[number].start).min() else panic("an area has a variable")
  var rows = List<Row>()
  for number in inside.filter(is_listed) {
    variable = @program.variables[number]
    (start, end) = (@places[number].start - origin, @places[number].end - origin)
    at = rows.find_where(row => {
      row.start == start and declaration(row.variable) == declaration(variable)
    })

    if at is none { rows.push(Row { variable, start, end, routines: [] }) }
    rows[at else rows.size - 1].routines.push("R{variable.routine}")
  }

  rows.sorted_by(row => row.start)
}

// Names the elements that a row has on some bytes of its area.
fn Row.part(self, bytes: [Int]) -> Text {
  size = @variable.sort.size
  var pieces = List<Text>()
  for at, element in elements_of(@variable) {
    shared = List.filled_by(size, byte => byte).filter(byte => bytes.has(@start + at * size + byte))
    if shared.is_empty() { continue }
    range = if shared.size == size { "" } else { "[{shared[0]}-{shared[shared.size - 1]}]" }
    pieces.push(bracketed(@variable.name, element) + range)
  }

  if pieces.size > 2 { pieces.remove_range(1, pieces.size - 1) }
  "{@routines[0]}.{pieces.join("..")}"
}

fn is_mixed(rows: [Row], byte: Int) -> Bool {
  here = rows.filter(row => row.start <= byte < row.end)
  here.any(row => row.variable.sort.is_integer) and here.any(row => row.variable.sort.is_float)
}

// Splits an area's bytes wherever the rows that are on them change.
fn stretches(rows: [Row], bytes: [Int]) -> List<List<Int>> {
  bytes.chunks_by(byte => rows.map(row => row.start <= byte < row.end)).map(run => copy run)
}

fn range_text(run: [Int]) -> Text { "{run[0]}-{run[run.size - 1]}" }

fn variable_lines(shown: [Row]) -> List<Text> {
  ["Variables"] + shown.map(row => {
    "{row.start}-{row.end - 1} {declaration(row.variable)} in {row.routines.join(", ")}"
  })
}

fn alias_lines(shown: [Row], bytes: [Int]) -> List<Text> {
  var lines = List<Text>()
  for run in stretches(shown, bytes) {
    here = shown.filter(row => row.start <= run[0] < row.end)
    if here.size < 2 { continue }
    lines.push_unique("Aliases")
    var line = "{range_text(run)} {here.map(row => row.part(run)).join(" = ")}"
    if is_mixed(shown, run[0]) { line.add(" ** INTEGER OVER FLOAT") }
    lines.push(line)
  }

  lines
}

// Lists the bytes that all the rows would flag, and those that are shown don't.
fn hidden_flags_line(title: Str, rows: [Row], shown: [Row], bytes: [Int]) -> Text? {
  hidden = bytes.filter(byte => is_mixed(rows, byte) and not is_mixed(shown, byte))
  if hidden.is_empty() { return none }
  ranges = bytes
    .chunks_by(byte => hidden.has(byte))
    .filter(run => hidden.has(run[0]))
    .map(run => range_text(run))
  "{title}, bytes {ranges.join(", ")} ** INTEGER OVER FLOAT"
}

// Returns the row that the storage's warning is about, if it has one.
fn Model.misaligned(self, storage: Storage) -> Row? {
  if storage is :local(_) { return none }
  @rows(storage, _ => true).first_where(row => row.start % alignment_of(row.variable.sort) != 0)
}

fn Model.warning_lines(self, storage: Storage) -> List<Text> {
  first = @misaligned(storage) else return []
  [
    "Warning: {first.routines[0]}.{first.variable.name} at byte {first.start} isn't aligned, "
      + "so a compiler that pads may change this map",
  ]
}

fn Model.is_disputed(self, storage: Storage) -> Bool {
  @refused()
    .map(number => @program.overlays[number])
    .flat_map(overlay => [overlay.first.variable, overlay.second.variable])
    .any(number => @places[number].storage == storage)
}

fn Model.divisions(self, storage: Storage, rows: [Row], bytes: [Int]) -> List<Int> {
  if storage is :local(_) or @is_disputed(storage) { return [] }
  var safe = bytes[1..].filter(byte => not rows.any(row => row.start < byte < row.end))
  if @is_padded { safe.retain(byte => rows.any(row => row.start == byte)) }
  safe
}

fn Model.division_lines(self, storage: Storage, rows: [Row], safe: [Int]) -> List<Text> {
  if storage is :local(_) { return [] }
  if @is_disputed(storage) {
    return ["No division is proposed until its contradictions are mended"]
  }

  if safe.is_empty() { return ["Can't be divided"] }
  risky = safe.filter(byte => rows.any(row => {
    alignment = alignment_of(row.variable.sort)
    row.start >= byte and row.start % alignment == 0 and (row.start - byte) % alignment != 0
  }))

  var lines: List<Text> = ["Can be divided before {listed(safe)}"]
  if not risky.is_empty() {
    lines.push("Caution: if padded, dividing before {listed(risky)} may move later variables")
  }

  lines
}

// The counts are those of the full map. `hidden_flags` lists the flagged bytes that `lines` doesn't
// flag.
data Section { lines: List<Text>, hidden_flags: Text?, flagged: Int, divisions: Int }

const hidden_flags_heading = "Flagged in the full map, but not above"

fn Model.section(self, storage: Storage) -> Section {
  rows = @rows(storage, _ => true)
  shown = @rows(storage, number => @shows(number))
  size = rows.map(row => row.end).max() else panic("an area has a variable")
  bytes = List.filled_by(size, byte => Int(byte))
  safe = @divisions(storage, rows, bytes)
  title = match storage {
    :block(name) => "COMMON /{name}/"
    :local(_) => "Local storage in {rows[0].routines[0]}"
  }

  Section {
    lines: ["{title}, {counted(size, "byte")}"]
      + variable_lines(shown)
      + alias_lines(shown, bytes)
      + @warning_lines(storage)
      + @division_lines(storage, rows, safe),
    hidden_flags: hidden_flags_line(title, rows, shown, bytes),
    flagged: stretches(rows, bytes).count(run => is_mixed(rows, run[0])),
    divisions: safe.size,
  }
}

// Whether a chosen routine declares the block, or has the local storage.
fn Model.has_map(self, storage: Storage) -> Bool {
  match storage {
    :block(name) => @program.members.any(member => member.block == name and @shows(member.variable))
    :local(number) => @shows(number)
  }
}

// Returns the lines of each area's map, of the flags and warnings that are hidden and of the
// summary, in sorted order.
fn Model.maps(self) -> List<List<Text>> {
  storages = Set.of(@places.map(place => place.storage)).filter(storage => {
    storage is :block(_) or @places.count(place => place.storage == storage) > 1
  })

  sections = storages.map(storage => @section(storage))
  summary = [
    counted(storages.count(storage => storage is :block(_)), "block"),
    counted(@is_accepted.size - @refused().size, "accepted overlay"),
    counted(@refused().size, "contradiction"),
    counted(sections.sum(section => section.flagged), "integer/float overlap"),
    counted(sections.sum(section => section.divisions), "safe division"),
  ]
  var maps: List<List<Text>> = [[summary.join(", ")]]
  for at, storage in storages {
    if @has_map(storage) { maps.push(sections[at].lines) }
  }

  hidden_flags = sections.filter_map(section => section.hidden_flags)
  if not hidden_flags.is_empty() { maps.push([hidden_flags_heading] + hidden_flags.sorted()) }
  hidden_warnings = Set.of(@program.members.map(member => member.block)).filter(name => {
    not @has_map(:block(name)) and @misaligned(:block(name)) is not none
  })

  if not hidden_warnings.is_empty() {
    names = hidden_warnings.map(name => "/{name}/")
    maps.push(["Warning in the full map, but not above: {names.join(", ")}"])
  }

  maps.sorted()
}

// What a chain's line may say: that its statement starts `to` `distance` bytes after `from`. An
// end is named as it's printed, so a block is one that has a slash.
data Link { text: Text, from: Text, to: Text, distance: Int }

fn distance_text(distance: Int) -> Text {
  if distance > 0 { return "{counted(distance, "byte")} after" }
  if distance < 0 { "{counted(-distance, "byte")} before" } else { "at the same byte as" }
}

fn overlay_text(program: Program, overlay: Pinned) -> Text {
  (first, second) = (program.element_text(overlay.first), program.element_text(overlay.second))
  "line {overlay.line}: EQUIVALENCE ({first}, {second})"
}

// Returns every true line that a refused overlay's chain could have, read in either direction. Only
// its routine's members and the overlays that were accepted before it may be blamed.
fn Model.links(self, refused: Size) -> List<Link> {
  variables = @program.variables
  routine = variables[@program.overlays[refused].first.variable].routine
  members = @program.members.filter(member => variables[member.variable].routine == routine)
  var links = List<Link>()
  for member in members {
    (block, name) = ("/{member.block}/", variables[member.variable].name)
    start = @places[member.variable].start
    first_line = members.filter(other => other.block == member.block)[0].line
    aside = if first_line == member.line { "" } else { ", carrying on from line {first_line}," }
    text = "line {member.line}: COMMON {block}{aside} starts {name} at byte {start}"
    links.push(Link { text, from: block, to: name, distance: start })
    links.push(Link { text, from: name, to: block, distance: -start })
  }

  for number, overlay in @program.overlays[..refused + 1] {
    if variables[overlay.first.variable].routine != routine { continue }
    if number != refused and not @is_accepted[number] { continue }
    for (near, far) in [(overlay.first, overlay.second), (overlay.second, overlay.first)] {
      (from, to) = (variables[near.variable].name, variables[far.variable].name)
      distance = (byte_of(@program, near) else continue) - (byte_of(@program, far) else continue)
      var text = "{overlay_text(@program, overlay)} starts {to} {distance_text(distance)} {from}"
      if number == refused { text.add(" (refused)") }
      links.push(Link { text, from, to, distance })
    }
  }

  links
}

// Follows printed lines as a reader would. Returns the conflict that they add up to, if they do.
fn conflict_in(lines: [Text], links: [Link], start: Str) -> Text? {
  var at = "{start}", total = 0
  for line in lines {
    link = try links.first_where(link => link.text == line and link.from == at)
    at = link.to
    total += link.distance
  }

  if at == start {
    return if total == 0 { none } else { "{at} would start {distance_text(total)} itself" }
  }

  if not start.has('/') { return none }
  if at.has('/') { return "{start} and {at} would share storage" }
  if total < 0 { "{at} would start {distance_text(total)} {start}" } else { none }
}

fn Model.check_contradiction(self, refused: Size, lines: [Text]) {
  overlay = @program.overlays[refused]
  routine = @program.variables[overlay.first.variable].routine
  heading = "f:{overlay.line}: contradiction in R{routine}: "
  for element in [overlay.first, overlay.second] {
    if byte_of(@program, element) is not none { continue }
    variable = @program.variables[element.variable]
    expect lines == [
      "{heading}{@program.element_text(element)} is out of bounds",
      "line {variable.bounds_line}: the array is {declaration(variable)}",
      "{overlay_text(@program, overlay)} (refused)",
    ]
    return
  }

  links = @links(refused)
  conflicts = links.filter_map(link => conflict_in(lines[1..], links, link.from))
  expect conflicts.map(conflict => heading + conflict).has(lines[0])
  expect lines.count(line => line.ends_with("(refused)")) == 1
  expect Set.of(lines).size == lines.size
}

fn report_for(program: Program, is_padded: Bool, chosen: [Int] = []) -> Text {
  found = samples.read(program.lines.join(";"), if is_padded { :padded } else { :packed })
  samples.report_of(found, chosen.map(routine => "r{routine}"))
}

// Splits a report into sections and lines, and leaves out the spaces that line up its columns.
fn sections_of(text: Str) -> List<List<Text>> {
  text.split_text("\n\n").map(section => section.lines().map(line => line.words().list().join(" ")))
}

fn Model.check_report(self, text: Str) {
  var sections = sections_of(text)
  for edit lines in sections {
    if lines[0] == hidden_flags_heading { lines[1..].sort() }  // The model's areas have no order.
  }

  refused = @refused()
  for at, number in refused { @check_contradiction(number, sections[at]) }
  expect sections[refused.size..].sorted() == @maps()
}

// Returns the report.
fn compare(seed: u64, is_padded: Bool) -> Text {
  model = Model(programs.generate(seed), is_padded)
  text = report_for(model.program, is_padded)
  model.check_report(text)
  text
}

test "the report agrees with the model" (seed: u64) {
  _ = compare(seed, is_padded: each(false, true))
}

fn routine_count(program: Program) -> Size { program.lines.count(line => line == "end") }

// Chooses from one to three routines, in any order and perhaps twice. Returns the report.
fn compare_narrowed(seed: u64, is_padded: Bool) -> Text {
  program = programs.generate(seed)
  var rng = random.new(~seed)
  chosen = List.filled_by(1 + rng.below(3), _ => Int(rng.below(routine_count(program))))
  text = report_for(program, is_padded, chosen)
  Model(program, is_padded, chosen).check_report(text)
  text
}

test "a narrowed report agrees with the model" (seed: u64) {
  _ = compare_narrowed(seed, is_padded: each(false, true))
}

test "the model's narrowed reports reach every kind of finding" {
  reports = List.filled_by(300, seed => compare_narrowed(u64(seed), is_padded: seed % 2 == 0))
  for finding in [
    "itself", "Aliases", "Can be", "No division", "Warning:", " in R1, R2", "above\n  COMMON",
    "\n  Local storage", "above: /",
  ] {
    expect reports.count(text => text.contains(finding)) >= 5
  }
}

test "choosing every routine gives the report that choosing none does" (
  seed: u64,
  is_padded: Bool,
) {
  program = programs.generate(seed)
  everyone = List.filled_by(routine_count(program), routine => Int(routine)).reversed()
  expect report_for(program, is_padded, everyone) == report_for(program, is_padded)
}

test "a report with no warning is right for a compiler that pads, whichever routines are chosen" (
  seed: u64,
) {
  program = programs.generate(seed)
  routines = List.filled_by(routine_count(program), routine => Int(routine))
  for bits in 0..1 << routines.size {
    chosen = routines.filter(routine => ((bits >> routine) & 1) == 1)
    text = report_for(program, is_padded: false, chosen)
    if text.contains("Warning") { continue }
    Model(program, is_padded: true, chosen).check_report(text)
    expect report_for(program, is_padded: true, chosen) == text
  }
}

// Returns the bytes that are listed on the line of a map that begins with `opening`.
fn bytes_after(opening: Str, lines: [Text]) -> List<Int> {
  line = lines.first_where(line => line.starts_with(opening)) else return []
  line.replace(",", "").words().filter_map(word => word.to_int())
}

// Does what a user would: gives the members from `byte` on a block of their own, and pads again.
fn Model.check_division(self, block: Str, byte: Int) {
  var program = copy @program
  for edit member in program.members {
    if member.block == block and @places[member.variable].start >= byte { member.block = "REST" }
  }

  var expected = copy @places
  for edit place in expected {
    if place.storage == :block(block) and place.start >= byte {
      place = Placed { storage: :block("REST"), start: place.start - byte, end: place.end - byte }
    }
  }

  expect Model(program, is_padded: true).places == expected
}

// Divides each block at each place that's proposed with no caution. Returns how many there were.
fn try_divisions(program: Program) -> Int {
  model = Model(program, is_padded: true)
  var tried = 0
  for lines in sections_of(report_for(program, is_padded: true)) {
    block = (lines[0].strip_prefix("COMMON /") else continue).cut('/').0
    for byte in bytes_after("Can be divided", lines) {
      if bytes_after("Caution", lines).has(byte) { continue }
      model.check_division(block, byte)
      tried += 1
    }
  }

  tried
}

test "dividing a padded block where there's no caution moves no variable in its part" (seed: u64) {
  _ = try_divisions(programs.generate(seed))
  _ = try_divisions(programs.generate_divisible(seed))
}

test "the model's programs reach many divisions with no caution" {
  expect List.filled_by(100, seed => try_divisions(programs.generate_divisible(u64(seed)))).sum()
    >= 50
}

test "the cautions agree with the model, whether a block is packed, padded or narrowed" {
  is_padded = each(false, true)
  chosen: List<Int> = each([], [0])
  var cautions = 0
  for seed in 0..200 {
    program = programs.generate_divisible(u64(seed))
    text = report_for(program, is_padded, chosen)
    Model(program, is_padded, chosen).check_report(text)
    cautions += text.count("Caution")
  }

  expect cautions >= 10
}

test "the model's programs reach every kind of finding" {
  is_padded = each(false, true)
  reports = List.filled_by(300, seed => compare(u64(seed), is_padded))
  for finding in [
    "itself", "share storage", "before /B", "out of bounds", "FLOAT", "Can be", "Local",
    "Can't be", "No division", "COMMON //", "carrying on", " in R0, R1", "]..", " A in ", "Warning",
  ] {
    expect reports.count(text => text.contains(finding)) >= 10
  }

  expect reports.count(text => text.contains("Can be") and not text.contains("Warning")) >= 10

  // An overlay that's out of bounds has no pin, so those after it are numbered differently.
  after_bounds = reports.filter_map(text => text.cut_text("out of bounds").1)
  expect after_bounds.count(rest => rest.contains("would")) >= 10
}
