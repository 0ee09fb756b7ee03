// The forms that a trace takes while it's collected and once it's kept. Its spans stay packed as
// bytes, which is how they're sealed, so their size in memory is also what they cost the budget.
import bytes { Bytes }
import ./baseline { Kind }
import ./span { Span }

// The spans that a trace has collected so far. Once it's too large to keep, it holds none of them,
// and `too_large_size` is the size that they had reached.
pub type Bundle {
  pub readonly ids: Set<Text> = Set(),
  pub readonly packed: List<u8> = [],
  pub readonly has_error: Bool = false,
  pub readonly has_root: Bool = false,
  pub readonly too_large_size: Size? = none,
}
  claim @too_large_size is none or (@ids.is_empty() and @packed.is_empty())

// The files keep the name that this field had at first.
pub Bundle is Bytes { too_large_size as "size_let_go" }

pub fn Bundle.new() -> Bundle { Bundle {} }

pub fn Bundle.is_too_large(self) -> Bool { @too_large_size is not none }

pub fn Bundle.size(self) -> Size { @too_large_size else @packed.size }

pub fn Bundle.mark_too_large(edit self) {
  self = Bundle { ..self, ids: Set(), packed: [], too_large_size: @size() }
}

// Returns false, and changes nothing, if there's already a span with this id. One that's too large
// has no ids, so it takes every span as new.
pub fn Bundle.add(edit self, span: Span) -> Bool {
  claim result == not (old @ids).has(span.id)
  claim @too_large_size == old @too_large_size
  spec is_stored = not (old @ids).has(span.id) and (old @too_large_size) is none
  claim every id: Text {
    @ids.has(id) == ((old @ids).has(id) or (is_stored and id == span.id))
  }

  claim @packed == if is_stored { old @packed + bytes.encode(span) } else { old @packed }
  claim @has_error == (old @has_error or (result and span.error is not none))
  claim @has_root == (old @has_root or (result and span.parent_id is none))

  if not @is_too_large() {
    if not @ids.add(span.id) { return false }
    bytes.encode_to(span, edit @packed)
  }

  if span.is_failed() { @has_error = true }
  if span.is_root() { @has_root = true }
  true
}

// Sets `has_root` in a bundle that was saved without it.
pub fn Bundle.look_for_root(edit self) {
  var at = 0
  while not @has_root and bytes.try_decode_at<Span>(@packed, edit at) is some(span) {
    @has_root = span.is_root()
  }
}

pub fn unpack(packed: [u8]) -> List<Span> {
  var spans = List<Span>(), at = 0
  while at < packed.size {
    spans.push(bytes.try_decode_at<Span>(packed, edit at) else panic("only whole spans are packed"))
  }

  spans
}

// The decision to keep a trace. `serial` numbers the kept traces, since an id can be used again
// once its grace period is over.
pub data Decision { serial: Int, kind: Kind, at: Moment }

// A kept trace has one part with all the spans that it had when it was decided, and a late part for
// each later period in which more came.
pub data Part { trace_id: Text, decision: Decision, is_late: Bool, packed: List<u8> }

pub Part is Bytes

// This covers a part's header, checksum and index entry in a sealed file.
const part_overhead = 96

// Returns the bytes that a part takes from the budget.
pub fn part_cost(trace_id: Str, packed_size: Size) -> Size {
  part_overhead + trace_id.size + packed_size
}
