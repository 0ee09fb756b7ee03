// What a kept trace has to meet, to be found without its id.
import cli
import ./baseline { Kind }
import ./span { Span }
import ./tree { Tree }

pub data Conditions {
  kind: Kind? = none,  // the trace was kept as this kind
  since: Moment? = none,  // its request started at or after this, as in 2024-05-01T09:00:00Z
  until: Moment? = none,  // its request started before this
  request_min: Duration? = none,  // its request took at least this long, as in 1.5s
  service: Text? = none,  // one of its spans has this service
  name: Text? = none,  // the same span has this name
  error: Text? = none,  // the same span has an error that contains this, which may be empty
  attributes: List<Attribute> = [],  // the same span has this attribute
  span_min: Duration? = none,  // the same span took at least this long
} where is_in_order(since, until), "--since has to be before --until"

pub Conditions is cli.Cli {
  kind as "--kind"
  request_min as "--request-min DURATION"
  attributes as "--attr KEY=VALUE"
  span_min as "--span-min DURATION"
}

fn is_in_order(since: Moment?, until: Moment?) -> Bool {
  if since is some(first) and until is some(last) { first < last } else { true }
}

// cli can read a pair by itself, but not one with an empty key, which a span may have.
pub data Attribute { key: Text, value: Text }

pub Attribute is Shown {
  fn text(self) -> Text { "{@key}={@value}" }
}

pub Attribute is FromText {
  misfit = "must be KEY=VALUE"

  fn read(text: Str) -> Attribute? {
    (key, value) = text.cut('=')
    Attribute { key, value: try value }
  }
}

spec fn is_wanted_request(wanted: Conditions, request: Span) -> Bool {
  (if wanted.since is some(since) { since.micros() <= request.start })
    and (if wanted.until is some(until) { request.start < until.micros() })
    and (if wanted.request_min is some(least) { least.micros() <= request.duration })
}

spec fn is_wanted_span(wanted: Conditions, span: Span) -> Bool {
  (if wanted.service is some(service) { span.service == service })
    and (if wanted.name is some(name) { span.name == name })
    and (if wanted.error is some(text) { span.error is some(error) and error.contains(text) })
    and (if wanted.span_min is some(least) { least.micros() <= span.duration })
    and every pair in wanted.attributes { span.attributes.get(pair.key) == pair.value }
}

pub fn Conditions.are_met_by(self, kind: Kind, tree: Tree) -> Bool {
  claim result
    == ((@kind else kind) == kind
      and is_wanted_request(self, tree.nodes[0].span)
      and any node in tree.nodes { is_wanted_span(self, node.span) })

  @allow_kind(kind)
    and @allow_request(tree.request())
    and tree.nodes.any(node => @allow_span(node.span))
}

pub fn Conditions.allow_kind(self, kind: Kind) -> Bool { @kind is none or @kind == kind }

fn Conditions.allow_request(self, request: Span) -> Bool {
  if @since is some(since) and request.start < since.micros() { return false }
  if @until is some(until) and request.start >= until.micros() { return false }
  took_at_least(request, @request_min)
}

fn Conditions.allow_span(self, span: Span) -> Bool {
  if @service is some(service) and span.service != service { return false }
  if @name is some(name) and span.name != name { return false }
  if @error is some(text) and span.error?.contains(text) != true { return false }
  took_at_least(span, @span_min)
    and @attributes.all(wanted => span.attributes.get(wanted.key) == wanted.value)
}

fn took_at_least(span: Span, minimum: Duration?) -> Bool {
  if minimum is some(least) { span.duration >= least.micros() } else { true }
}
