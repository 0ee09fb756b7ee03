const plain =
  `{"trace_id":"t","span_id":"a","service":"web","name":"book","start_us":5,"duration_us":9}`

fn with_fields(fields: Str) -> Text { plain.replace(`}`, ",{fields}}") }

test "a line with every field is read" {
  line = with_fields(`"parent_id":"p","error":"declined","attributes":{"flight":"BA117"}`)
  expect parse_arrival(line) == Arrival {
    trace_id: "t",
    span: Span {
      id: "a",
      parent_id: "p",
      service: "web",
      name: "book",
      start: 5,
      duration: 9,
      error: "declined",
      attributes: Map.of_pairs([("flight", "BA117")]),
    },
  }
}

test "an empty or null parent or error is the same as none" {
  line = with_fields(each(`"parent_id":"","error":""`, `"parent_id":null,"error":null`))
  expect parse_arrival(line) == parse_arrival(plain)
  expect not parse_arrival(line).span.is_failed()
}

test "a span with an error and null attributes is read" {
  line = with_fields(`"error":"declined","attributes":null`)
  expect parse_arrival(line) == parse_arrival(with_fields(`"error":"declined"`))
}

fn with_attribute(value: Str) -> Text {
  with_fields(`"attributes":{"z":"first","k": ` + value + ` ,"a":"last"}`)
}

test "a number, true or false is stored just as the string that spells it is" {
  value = each("504", "1.50", "0", "-0", "-0.0", "1E+02", "1e999", "9".repeat(400), "true", "false")
  span = parse_arrival(with_attribute(value)).span
  expect span.attributes.get("k") == value
  expect bytes.encode(span) == bytes.encode(parse_arrival(with_attribute("\"{value}\"")).span)
}

test "a null attribute is left out, and the others keep their order" {
  expect parse_arrival(with_attribute("null")).span.attributes.keys() == ["z", "a"]
  expect parse_arrival(with_fields(`"attributes":{"k":null}`)) == parse_arrival(plain)
  for (sent, stored) in [(`""`, ""), (`"null"`, "null"), (`"\u0035\n"`, "5\n")] {
    expect parse_arrival(with_attribute(sent)).span.attributes.values() == ["first", stored, "last"]
  }
}

test "an attribute that's a list, an object, not JSON or given twice is refused" {
  value = each("[]", "[504]", `{}`, `{"a":"b"}`, "007", "1.", "+1", "NaN", "True", `null,"k":1`)
  expect parse_arrival(with_attribute(value)) fails json.Error { .. }
}

table Field   | value: Str {
  trace_id    | `"t"`
  span_id     | `"a"`
  parent_id   | `"p"`
  service     | `"web"`
  name        | `"book"`
  start_us    | "5"
  duration_us | "9"
  error       | `"declined"`
  attributes  | `{"flight":"BA117"}`
}

// Reads a line that has every field, but for some that are null, or else left out.
fn parse_without(fields: [Field], as_null: Bool) -> Arrival? {
  members = Field.all
    .filter(field => as_null or not fields.has(field))
    .map(field => "\"{field.name}\":{if fields.has(field) { "null" } else { field.value }}")
  parse_arrival("\{{members.join(",")}}") catch _ { none }
}

test "any field that's null is the same as one that's left out" {
  fields = Field.all.filter(_ => each(false, true))
  expect parse_without(fields, as_null: true) == parse_without(fields, as_null: false)
  expect (parse_without(fields, as_null: true) is not none)
    == fields.all(field => field is :parent_id | :error | :attributes)
}

test "a wrong line is refused" {
  line = each(
    "not json",
    with_fields(`"eror":"declined"`),
    plain.replace(`"t"`, `""`),
    plain.replace(`"span_id":"a",`, ""),
    plain.replace(":9", ":-1"),
    plain.replace(":5", ":1700000000000000000"),
  )
  expect parse_arrival(line) fails json.Error { .. }
}
