import shlex
import ./samples { timed }

// The request isn't the earliest span, or the longest.
const booking: List<Span> = [
  Span { ..timed("book", none, 10, 110), attributes: Map.of_pairs([("customer", "c7")]) },
  Span {
    ..timed("authorize", "book", 20, 70),
    service: "bank",
    error: "read timed out",
    attributes: Map.of_pairs([("status", "504"), ("query", "a=b"), ("note", ""), ("", "odd")]),
  },
  timed("audit", "gone", 5, 505),
]

fn parsed(options: Str) -> Conditions {
  words = shlex.split(options) else panic("the quotes are closed")
  cli.parse<Conditions>("traces", words.map(word => word[..]))
}

fn finds(options: Str) -> Bool { parsed(options).are_met_by(:slow, tree.assemble(booking)) }

test "any trace meets no conditions, and a kind is the one that it was kept as" {
  expect finds("") and finds("--kind slow") and not finds("--kind failed")
}

test "the request's start and length are compared to the microsecond" {
  at = "1970-01-01T00:00:00.0000"
  expect finds("--since {at}10Z --until {at}11Z --request-min 100us")
  expect not finds(each("--since {at}11Z", "--until {at}10Z", "--request-min 101us"))
  expect finds("--since 1969-01-01T00:00:00Z --until 9999-01-01T00:00:00Z --request-min 0s")
}

test "a service, a name or an attribute has to be exact, and an error need only contain the text" {
  expect finds("--service bank --name authorize --error timed --attr status=504 --span-min 50us")
  expect not finds(each("--service ban", "--service Bank", "--service ''", "--name author"))
  expect not finds(each("--error Timed", "--attr status=50", "--attr Status=504", "--attr card="))
  expect finds("--error ''") and not finds("--error '' --service web")
}

test "one span has to meet all of a span's conditions, even a detached one" {
  expect finds("--name audit --span-min 500us") and finds("--attr customer=c7")
  other = each("--service web", "--name book", "--attr customer=c7", "--span-min 51us")
  expect finds(other) and not finds("--attr status=504 {other}")
}

test "an attribute is split at the first =, and each one that's given has to hold" {
  expect finds("--attr query=a=b --attr note= --attr =odd --attr status=504 --attr status=504")
  expect not finds("--attr status=200 --attr status=504")
}

test "an attribute without a value, or a stretch of time that's empty, is refused" {
  expect parsed("--attr status") fails cli.Error { .. }
  until = each("2024-05-01T09:00:00Z", "2024-05-01T09:30:00+01:00")
  expect parsed("--since 2024-05-01T09:00:00Z --until {until}") fails cli.Error { .. }
}
