// A span is one timed piece of work, as a service reports it.
import bytes { Bytes }
import json { Json, RawJson }

pub type Name = Text where not it.is_empty(), "can't be empty"

// The range ends with the year 9999, so a start that was sent in nanoseconds is refused.
pub type Micros = Int where 0 <= it <= 253_402_300_799_999_999

pub data Span {
  id: Text,
  parent_id: Text? = none,
  service: Text,
  name: Text,
  start: Micros,
  duration: Micros,
  error: Text? = none,
  attributes: Map<Text, Text> = Map(),
}

pub Span is Bytes

// A span on its way in. Once it has joined its trace, it no longer carries the trace's id.
pub data Arrival { trace_id: Text, span: Span }

// What a span did, which many spans may have in common.
pub data Call { service: Text, name: Text }

pub fn Span.call(self) -> Call { Call { service: @service, name: @name } }

pub fn Span.end(self) -> Int { @start + @duration }

pub fn Span.is_failed(self) -> Bool { @error is not none }

pub fn Span.is_root(self) -> Bool { @parent_id is none }

// The parameters stand for the free text, which is all but the ids and the keys.
data Line<Label, Message, Value> {
  trace_id: Name,
  span_id: Name,
  parent_id: Text? = none,
  service: Label,
  name: Label,
  start_us: Micros,
  duration_us: Micros,
  error: Message? = none,
  attributes: Map<Text, Value>? = none,
}

Line<Label: Json, Message: Json, Value: Json> is Json

// An attribute's value, as it's sent.
type Scalar = text(Text) | number(json.Number) | flag(Bool)

Scalar is Json { tag = :untagged }

// A number keeps its spelling, so 1.50 stays 1.50.
fn Scalar.into_text(take self) -> Text {
  match take self {
    :text(text) => text
    :number(number) => number.source
    :flag(flag) => "{flag}"
  }
}

// An unknown field is refused, since a misspelled "error" would otherwise turn a failure into an
// ordinary trace. Half a surrogate pair is U+FFFD in free text, but is refused in an id or a key,
// where it would make different ones read alike.
fn read_line(text: [u8]) -> Line<Name, Text, Scalar?> {
  if not json.has_lone_surrogate(text) { return json.decode_strict(text) }

  // The strict reader takes a half only in a RawJson. The other reader replaces it.
  _ = json.decode_strict<Line<RawJson, RawJson, RawJson>>(text)
  json.decode(text)
}

// Reads a line of JSON.
pub fn parse_arrival(text: [u8]) -> Arrival {
  line = read_line(text)
  span = Span {
    id: line.span_id,
    parent_id: unless_empty(line.parent_id),
    service: line.service,
    name: line.name,
    start: line.start_us,
    duration: line.duration_us,
    error: unless_empty(line.error),
    attributes: spelled_out(line.attributes else Map()),
  }

  Arrival { trace_id: line.trace_id, span }
}

// A null is left out.
fn spelled_out(take sent: Map<Text, Scalar?>) -> Map<Text, Text> {
  var attributes = Map<Text, Text>()
  for (key, value) in take sent.into_list() {
    if take value is some(scalar) { attributes.put(key, scalar.into_text()) }
  }

  attributes
}

// Many reporters write "" for a field that has no value.
fn unless_empty(take text: Text?) -> Text? {
  if text == "" { none } else { text }
}
