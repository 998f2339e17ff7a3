// Walks through an area a stretch at a time. A stretch ends wherever a span starts or ends, so the
// same spans lie on all of its bytes.
import ./spans { Span, Spans }

pub type Sweep {
  pub readonly spans: read Spans,
  pub readonly start: Int,
  pub readonly end: Int,
  pub readonly covering: List<Span>,  // the spans on this stretch, in the order of their starts
  reached: Size,                      // how many spans the sweep has come to
}
  claim @start <= @end and @reached <= @spans.items.size
  claim every i in @reached..@spans.items.size { @end <= @spans.items[i].start }
  claim every i in 0..@reached {
    @covering.has(@spans.items[i]) or @spans.items[i].end <= @start
  }
  claim every span in @covering {
    @spans.items.has(span) and span.start <= @start and @end <= span.end
  }

// The first stretch is empty, and comes before the area's first byte.
pub fn Sweep.new(spans: Spans) -> Sweep {
  claim result.spans == spans and result.end == 0

  Sweep { spans, start: 0, end: 0, covering: [], reached: 0 }
}

// Moves to the next stretch, or returns false if no span has any bytes left.
pub fn Sweep.advance(edit self) -> Bool {
  // No byte is skipped, and the sweep doesn't stop early.
  claim @spans == old @spans and @start == old @end
  claim if result {
    @start < @end
  } else {
    every span in @spans.items { span.end <= @start }
  }

  // The spans in `covering` are on every byte of the stretch, and the others are on none.
  claim every span in @spans.items {
    if @covering.has(span) {
      span.start <= @start and @end <= span.end
    } else {
      span.end <= @start or @end <= span.start
    }
  }

  items = @spans.items
  start = @end
  @start = start
  @covering.retain(span => span.end > start)
  while @reached < items.size and items[@reached].start <= start {
    @covering.push(items[@reached])
    @reached += 1
  }

  if @covering.is_empty() and @reached == items.size { return false }
  var end = if @reached < items.size { items[@reached].start } else { @covering[0].end }
  for at, span in @covering {
    invariant start < end and (@reached == items.size or end <= items[@reached].start)
    invariant every i in 0..at { end <= @covering[i].end }

    end = min(end, span.end)
  }

  @end = end
  true
}

pub fn Sweep.has_integer_over_float(self) -> Bool {
  // If an integer and a float both touch the stretch, it's flagged.
  claim every whole in @spans.items {
    every float in @spans.items {
      if whole.kind is :integer
          and float.kind is :real | :complex
          and touches(whole, @start, @end)
          and touches(float, @start, @end) {
        result
      }
    }
  }

  // There are no false alarms.
  claim if result {
    (any span in @covering { span.kind is :integer })
      and (any span in @covering { span.kind is :real | :complex })
  }

  @covering.any(span => span.kind is :integer) and @covering.any(span => span.kind.is_float)
}

spec fn touches(span: Span, start: Int, end: Int) -> Bool { span.start < end and start < span.end }
