const plain =
  `{"trace_id":"t","span_id":"a","service":"web","name":"book","start_us":5,"duration_us":9}`

fn with_fields(fields: Str) -> Text { plain.replace(`}`, ",{fields}}") }

test "a line with every field is read" {
  line = with_fields(`"parent_id":"p","error":"declined","attributes":{"flight":"BA117"}`)
  expect parse_arrival(line) == Arrival {
    trace_id: "t",
    span: Span {
      id: "a",
      parent_id: "p",
      service: "web",
      name: "book",
      start: 5,
      duration: 9,
      error: "declined",
      attributes: Map.of_pairs([("flight", "BA117")]),
    },
  }
}

test "an empty or null parent or error is the same as none" {
  line = with_fields(each(`"parent_id":"","error":""`, `"parent_id":null,"error":null`))
  expect parse_arrival(line) == parse_arrival(plain)
  expect not parse_arrival(line).span.is_failed()
}

test "a span with an error and null attributes is read" {
  line = with_fields(`"error":"declined","attributes":null`)
  expect parse_arrival(line) == parse_arrival(with_fields(`"error":"declined"`))
}

fn with_attribute(value: Str) -> Text {
  with_fields(`"attributes":{"z":"first","k": ` + value + ` ,"a":"last"}`)
}

test "a number, true or false is stored just as the string that spells it is" {
  value = each("504", "1.50", "0", "-0", "-0.0", "1E+02", "1e999", "9".repeat(400), "true", "false")
  span = parse_arrival(with_attribute(value)).span
  expect span.attributes.get("k") == value
  expect bytes.encode(span) == bytes.encode(parse_arrival(with_attribute("\"{value}\"")).span)
}

test "a null attribute is left out, and the others keep their order" {
  expect parse_arrival(with_attribute("null")).span.attributes.keys() == ["z", "a"]
  expect parse_arrival(with_fields(`"attributes":{"k":null}`)) == parse_arrival(plain)
  for (sent, stored) in [(`""`, ""), (`"null"`, "null"), (`"\u0035\n"`, "5\n")] {
    expect parse_arrival(with_attribute(sent)).span.attributes.values() == ["first", stored, "last"]
  }
}

test "an attribute that's a list, an object, not JSON or given twice is refused" {
  value = each("[]", "[504]", `{}`, `{"a":"b"}`, "007", "1.", "+1", "NaN", "True", `null,"k":1`)
  expect parse_arrival(with_attribute(value)) fails json.Error { .. }
}

table Field   | value: Str {
  trace_id    | `"t"`
  span_id     | `"a"`
  parent_id   | `"p"`
  service     | `"web"`
  name        | `"book"`
  start_us    | "5"
  duration_us | "9"
  error       | `"declined"`
  attributes  | `{"flight":"BA117"}`
}

// Reads a line that has every field, but for some that are null, or else left out.
fn parse_without(fields: [Field], as_null: Bool) -> Arrival? {
  members = Field.all
    .filter(field => as_null or not fields.has(field))
    .map(field => "\"{field.name}\":{if fields.has(field) { "null" } else { field.value }}")
  parse_arrival("\{{members.join(",")}}") catch _ { none }
}

test "any field that's null is the same as one that's left out" {
  fields = Field.all.filter(_ => each(false, true))
  expect parse_without(fields, as_null: true) == parse_without(fields, as_null: false)
  expect (parse_without(fields, as_null: true) is not none)
    == fields.all(field => field is :parent_id | :error | :attributes)
}

test "a wrong line is refused" {
  line = each(
    "not json",
    with_fields(`"eror":"declined"`),
    plain.replace(`"t"`, `""`),
    plain.replace(`"span_id":"a",`, ""),
    plain.replace(":9", ":-1"),
    plain.replace(":5", ":1700000000000000000"),
  )
  expect parse_arrival(line) fails json.Error { .. }
}

// A service may cut its text between any two UTF-16 units, so these can come in any order.
table Piece  | sent: Str | alone: Str {
  high       | `\ud83d`  | "\u{fffd}"
  low        | `\uDE00`  | "\u{fffd}"
  escape     | `\u00e9`  | "é"
  mark       | `\ufffd`  | "\u{fffd}"
  backslash  | `\\`      | `\`
  quote      | `\"`      | `"`
  look_alike | "ud83d"   | "ud83d"
  emoji      | "😀"      | "😀"
}

// Returns the text to store, and whether it had half of a pair without the other.
fn meaning_of(pieces: [Piece]) -> (Text, Bool) {
  var text = "", has_half = false
  for at, piece in pieces {
    if piece is :low and pieces.get(at - 1) == :high { continue }
    if piece is :high and pieces.get(at + 1) == :low {
      text.add("😀")
    } else {
      text.add(piece.alone)
      if piece is :high | :low { has_half = true }
    }
  }

  (text, has_half)
}

const free_texts: List<Text> = ["web", "book", "declined", "BA117"]
const ids_and_keys: List<Text> = ["t", "a", "p", "flight", "card"]

// Returns a line that has every field, with this in place of one of its strings.
fn with_string(place: Str, sent: [u8]) -> List<u8> {
  attributes = `"attributes":{"flight":"BA117","card":null,"fee":1.50,"retry":true}`
  line = with_fields(`"parent_id":"p","\u0065rror":"declined",` + attributes)
  line.bytes.replace("\"{place}\"", concat([`"`, sent, `"`]))
}

type Pieces = List<Piece> where it.size > 0

test "however text was cut, its span is stored, unless half a pair is in an id or a key" (
  pieces: Pieces,
) {
  sent = pieces.map(piece => piece.sent).join("")
  (meant, has_half) = meaning_of(pieces)
  sound = meant.replace(`\`, `\\`).replace(`"`, `\"`)
  for place in free_texts + ids_and_keys {
    if has_half and ids_and_keys.has(place) {
      expect parse_arrival(with_string(place, sent)) fails json.Error { .. }
    } else {
      expect parse_arrival(with_string(place, sent)) == parse_arrival(with_string(place, sound))
    }
  }
}

test "bytes that aren't UTF-8 are refused, even beside half a pair" {
  half = each("", `\ud83d`)
  slips: List<List<u8>> = [[0xff], [0xf0, 0x9f], [0xed, 0xa0, 0xbd]]
  line = with_string(each(free_texts + ids_and_keys), concat([half, each(slips)]))
  expect parse_arrival(line) fails json.Error { .. }
}

test "half a pair changes nothing about how the rest of its line is judged" {
  rest = with_fields(`"parent_id":"p","attributes":{"k":"v","n":1}`)[1..]
  for at in 0..rest.size {
    for slip in ["", "x", ".0", ",", "-", `"`, `\`, `\ud83d`, "/**/", `"k":null,`, `"error":"",`] {
      for line in ["{rest[..at]}{slip}{rest[at + 1..]}", "{rest[..at]}{slip}{rest[at..]}"] {
        with_half: Arrival? = parse_arrival(`{"error":"\ud83d",` + line) catch _ { none }
        without: Arrival? = parse_arrival(`{"error":"\ufffd",` + line) catch _ { none }
        expect with_half == without
      }
    }
  }
}
