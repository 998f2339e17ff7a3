// Makes up small programs, and remembers what each statement says. It calls none of the tool's
// code.
import random { Rng }

pub table Sort | keyword: Str       | shown: Str    | size: Int | is_integer: Bool | is_float: Bool {
  tiny         | "byte"             | "INTEGER*1"   | 1         | true             | false
  short        | "integer*2"        | "INTEGER*2"   | 2         | true             | false
  long         | "integer"          | "INTEGER*4"   | 4         | true             | false
  single       | "real"             | "REAL*4"      | 4         | false            | true
  double       | "double precision" | "REAL*8"      | 8         | false            | true
  pair         | "complex"          | "COMPLEX*8"   | 8         | false            | true
  flag         | "logical"          | "LOGICAL*4"   | 4         | false            | false
  word         | "character*3"      | "CHARACTER*3" | 3         | false            | false
}

pub table alignment_of(sort: Sort) -> Int {
  :tiny or :word                     => 1
  :short                             => 2
  :long or :single or :pair or :flag => 4
  :double                            => 8
}

pub data Dimension { low: Int, high: Int }

pub data Declared {
  routine: Int,
  name: Text,
  sort: Sort,
  dimensions: List<Dimension>,
  block: Text?,
  bounds_line: Int = 0,
}

pub data Listed { variable: Size, block: Text, line: Int }
pub data Named { variable: Size, subscripts: List<Int> }
pub data Pinned { first: Named, second: Named, line: Int }

pub data Program {
  lines: List<Text> = [],
  variables: List<Declared> = [],
  mentioned: List<Size> = [],  // in the order that COMMON or EQUIVALENCE first names them
  members: List<Listed> = [],
  overlays: List<Pinned> = [],
}

// There are few names, so that routines reuse them. H, I, N and O are at the I to N rule's edges.
// XI_1 is still a name if it loses its first letter.
const names: List<Text> = ["A", "H", "I", "K2", "N", "O", "XI_1"]
const blocks: List<Text> = ["B", "C", ""]

// What a routine's IMPLICIT statement says. `letters` stands for A-H and N.
type Implicit = absent | forbidden | letters(Sort)

type Statement = typed(Size) | dimension(Size) | common(List<Size>) | equivalence(List<List<Named>>)

pub fn generate(seed: u64) -> Program {
  var rng = random.new(seed), program = Program {}
  for routine in 0..1 + rng.below(4) { program.add_routine(routine, edit rng) }
  program
}

// One block of scalars, with an overlay in each routine. It can be divided in far more places than
// the blocks of `generate`, whose arrays cover most of them.
pub fn generate_divisible(seed: u64) -> Program {
  var rng = random.new(seed), program = Program {}
  for routine in 0..1 + rng.below(2) {
    program.lines.push("subroutine r{routine}")
    local = program.variables.size
    for at, name in names {
      sort = any_sort(edit rng)
      block: Text? = if at == 0 { none } else { "B" }
      program.variables.push(Declared { routine, name, sort, dimensions: [], block })
      program.add_statement(:typed(local + at))
    }

    members = List.filled_by(names.size - 1, at => Size(local + 1 + at))
    pinned = [local, members[rng.below(members.size)]]
    program.add_statement(:common(members))
    program.add_statement(:equivalence([
      pinned.map(variable => Named { variable, subscripts: [] }),
    ]))
    program.lines.push("end")
  }

  program
}

// Returns NAME(A,B), or just NAME if there are no items.
pub fn bracketed<T: Shown>(name: Str, items: [T]) -> Text {
  if items.is_empty() { name } else { "{name}({items.map(item => "{item}").join(",")})" }
}

pub fn Program.element_text(self, element: Named) -> Text {
  bracketed(@variables[element.variable].name, element.subscripts)
}

fn any_sort(edit rng: Rng) -> Sort { Sort.all[rng.below(Sort.all.size)] }

fn implied_sort(implicit: Implicit, name: Str) -> Sort? {
  match implicit {
    :forbidden => none
    :letters(sort) if name is "A" | "H" | "N" => sort
    else => if name is "I" | "K2" | "N" { Sort.long } else { Sort.single }
  }
}

// Half the time it copies the last routine's variables, now and then with a slip in one of them.
fn Program.choose_variables(
  self,
  routine: Int,
  implicit: Implicit,
  edit rng: Rng,
) -> List<Declared> {
  if routine > 0 and rng.below(2) == 0 {
    var copied = @variables.filter(variable => variable.routine == routine - 1)
    for edit variable in copied {
      variable.routine = routine
      if rng.below(10) == 0 { variable.sort = any_sort(edit rng) }
      if rng.below(10) == 0 { variable.dimensions.reverse() }
    }

    return copied
  }

  var shuffled = copy names
  rng.shuffle(edit shuffled)
  shuffled.first_items(1 + rng.below(6)).map(name => Declared {
    routine,
    name,
    sort: (if rng.below(2) == 0 { implied_sort(implicit, name) } else { none })
      else any_sort(edit rng),
    dimensions: List.filled_by(rng.below(4), _ => {
      low = rng.below(4) - 1
      Dimension { low, high: low + rng.below(3) }
    }),
    block: blocks.get(rng.below(6)),
  })
}

fn Program.add_routine(edit self, routine: Int, edit rng: Rng) {
  implicit: Implicit = match rng.below(4) {
    0 => :forbidden
    1 => :absent
    else => :letters(any_sort(edit rng))
  }

  @lines.push("subroutine r{routine}")
  if implicit is :forbidden { @lines.push("implicit none") }
  if implicit is :letters(sort) { @lines.push("implicit {sort.keyword} (a-h, n)") }
  @lines.append(["integer shift", "parameter (shift = {routine})"])

  first = @variables.size
  @variables.append(@choose_variables(routine, implicit, edit rng))
  statements = @choose_statements(first, implicit, edit rng)
  var bounded = Set<Size>()
  for at, statement in statements {
    // Any statement that declares an array may give its bounds, and the last one has to.
    for number in declared_by(statement) {
      is_last = not statements[at + 1..].any(later => declared_by(later).has(number))
      if not bounded.has(number) and (is_last or rng.below(2) == 0) {
        bounded.add(number)
        @variables[number].bounds_line = @lines.size + 1
      }
    }

    @add_statement(statement)
  }

  @lines.push("end")
}

fn declared_by(statement: Statement) -> List<Size> {
  match statement {
    :typed(number) | :dimension(number) => [number]
    :common(numbers) => numbers
    :equivalence(_) => []
  }
}

// The members keep their order, and the other statements go anywhere among them.
fn Program.choose_statements(
  self,
  first: Size,
  implicit: Implicit,
  edit rng: Rng,
) -> List<Statement> {
  var commons = List<List<Size>>(), others = List<Statement>()
  for number in first..@variables.size {
    variable = @variables[number]
    if implied_sort(implicit, variable.name) != variable.sort { others.push(:typed(number)) }
    if not variable.dimensions.is_empty() { others.push(:dimension(number)) }
    if variable.block is none { continue }
    if commons.is_empty() or rng.below(2) == 0 { commons.push([]) }
    commons[commons.size - 1].push(number)
  }

  for _ in 0..rng.below(@variables.size - first) {
    others.push(:equivalence(List.filled_by(1 + rng.below(5) / 4, _ => {
      List.filled_by(2 + rng.below(5) / 4, _ => @choose_element(first, edit rng))
    })))
  }

  var statements = commons.map(numbers => Statement.common(numbers))
  for other in others { statements.insert(rng.below(statements.size + 1), other) }
  statements
}

// Now and then an array is bare, or a subscript is just out of bounds.
fn Program.choose_element(self, first: Size, edit rng: Rng) -> Named {
  variable = first + rng.below(@variables.size - first)
  if rng.below(6) == 0 { return Named { variable, subscripts: [] } }
  subscripts = @variables[variable].dimensions.map(dimension => match rng.below(50) {
    0 => dimension.low - 1
    1 => dimension.high + 1
    else => dimension.low + rng.below(dimension.high - dimension.low + 1)
  })

  Named { variable, subscripts }
}

// Returns a name as the next line declares it.
fn Program.declarator(self, number: Size) -> Text {
  variable = @variables[number]
  if variable.bounds_line != @lines.size + 1 { return variable.name }
  bracketed(variable.name, variable.dimensions.map(dimension => {
    high = "{dimension.high - variable.routine} + shift"
    if dimension.low == 1 { high } else { "{dimension.low}:{high}" }
  }))
}

fn Program.add_statement(edit self, statement: Statement) {
  line = @lines.size + 1
  match statement {
    :typed(number) => @lines.push("{@variables[number].sort.keyword} {@declarator(number)}")
    :dimension(number) => {
      if @variables[number].bounds_line == line { @lines.push("dimension {@declarator(number)}") }
    }
    :common(numbers) => {
      var items = List<Text>(), current = ""
      for number in numbers {
        block = @variables[number].block else panic("a member has a block")
        items.push("{if block == current { "" } else { "/{block}/ " }}{@declarator(number)}")
        current = block
        @mentioned.push_unique(number)
        @members.push(Listed { variable: number, block, line })
      }

      @lines.push("common {items.join(", ")}")
    }
    :equivalence(groups) => {
      for group in groups {
        for element in group { @mentioned.push_unique(element.variable) }
        for second in group[1..] { @overlays.push(Pinned { first: group[0], second, line }) }
      }

      items = groups.map(group => group.map(element => @element_text(element)).join(", "))
      @lines.push("equivalence ({items.join("), (")})")
    }
  }
}
