// The runs of bytes that the variables of one area take up, and what follows from how they overlap.
import ./shape { Kind }

// The bytes from `start` up to, but not including, `end`. `owner` is for the caller's use.
pub data Span { start: Int, end: Int, kind: Kind, owner: Size } where 0 <= start < end

pub type Spans { pub readonly items: List<Span> }
  claim every i in 0..@items.size {
    every j in i..@items.size { @items[i].start <= @items[j].start }
  }

pub fn Spans.new(take items: List<Span>) -> Spans {
  claim is_permutation(result.items, old items)

  items.sort_by_int(span => span.start)
  Spans { items }
}

// Returns the bytes before which the area can be divided, in order.
pub fn Spans.divisions(self) -> List<Int> {
  // No division cuts through a variable.
  claim every byte in result {
    every span in @items { span.end <= byte or byte <= span.start }
  }

  // Wherever a variable starts inside the area and no other is cut, there's a division.
  claim every next in @items {
    if next.start > 0
        and every span in @items { span.end <= next.start or next.start <= span.start } {
      result.has(next.start)
    }
  }

  var found = List<Int>(), reach = 0
  spec var longest = 0
  for at, next in @items {
    invariant every i in 0..at { @items[i].end <= reach }
    invariant if at == 0 { reach == 0 } else { 0 <= longest < at and @items[longest].end == reach }

    spec longest = if next.end > reach { at } else { longest }
    if next.start > 0 and next.start >= reach { found.push(next.start) }
    reach = max(reach, next.end)
  }

  found
}
