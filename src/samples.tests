// Spans for the other tests to use.
import ./span { Arrival, Micros, Span }

pub fn timed(id: Str, parent_id: Str?, start: Micros, end: Micros) -> Span {
  Span { id, parent_id, service: "web", name: id, start, duration: end - start }
}

// Few enough values that generated spans often overlap, tie and name each other.
pub type Small = Int where 0 <= it <= 12
pub data Sketch { parent: Small?, start: Small, duration: Small }

// Each span's id is its position, so a parent may be missing, or be part of a cycle.
pub fn sketched(sketches: [Sketch]) -> List<Span> {
  List.filled_by(sketches.size, at => {
    sketch = sketches[at]
    parent_id = sketch.parent.map(parent => "{parent}")
    timed("{at}", parent_id, sketch.start, sketch.start + sketch.duration)
  })
}

pub fn fine(trace_id: Str, span_id: Str = "a", micros: Micros = 10) -> Arrival {
  Arrival { trace_id, span: timed(span_id, none, 0, micros) }
}

pub fn rootless(take arrival: Arrival) -> Arrival {
  Arrival { ..arrival, span: Span { ..arrival.span, parent_id: "root" } }
}

pub fn failing(trace_id: Str, span_id: Str = "a") -> Arrival {
  Arrival { trace_id, span: Span { ..timed(span_id, none, 0, 10), error: "no" } }
}
