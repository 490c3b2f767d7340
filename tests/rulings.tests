// Examples of rulings, and of their refusals.

import json
import shapes { Limits, Refusal, Ruling, Schema, Summary }
import ./agreement { compare }
import ./helpers { numbered, rule, summary_of, verdict }

// Returns the `verdict` of `check`, after seeing that the export agrees with it.
fn agreed_verdict(schema: Schema, document: Str) -> Text {
  exported = json.parse(schema.to_json_schema())
  _ = compare(schema, exported.root(), document)
  verdict(schema, document)
}

fn message(summary: Summary, rulings: [Ruling]) -> Text {
  _ = summary.infer_with(rulings) catch refusal { return "{refusal}" }
  "obeyed"
}

fn rates() -> Summary {
  summary_of(numbered(2, [`{"base":"EUR","rates":{"GBP":0.8,"USD":1.1}}`]))
}

fn users_and_scores() -> Summary {
  summary_of(numbered(10, [
    `{"type":"user","data":{"name":"a","age":3}}`,
    `{"type":"scores","data":{"ann":{"2026":1},"bob":{"2026":2,"2027":3}}}`,
  ]))
}

fn pages(count: Size) -> List<Text> {
  ends: List<Text> = [`{"total":0,"next":null}`, `{"total":0}`]
  List.filled_by(count, n => `{"total":1,"next":"c","N":{"n":1}}`.replace("N", "{n + 1}")) + ends
}

test "a record can be ruled a dictionary" {
  summary = rates()
  schema = summary.infer_with([rule("$.rates", :dictionaries([]))])
  expect schema.describe().lines()[4..] == [
    "  .rates: 2 object",
    "    # dictionary: the caller said so (2 keys, 4 entries, 0 rare)",
    "    .*: 4 float",
  ]
  expect agreed_verdict(schema, `{"base":"EUR","rates":{"JPY":160.5}}`) == "valid"
  expect agreed_verdict(schema, `{"base":"EUR","rates":{"JPY":"x"}}`)
    == "$.rates.JPY was never text in the samples"
  expect summary.infer_with([rule(`$["rates"]`, :dictionaries([]))]) == schema

  expect summary.infer().record()?.field("rates")?.schema.object?.keys?.reason == :same_keys
  expect summary.infer_with([]) == rates().infer()
}

test "a dictionary can be ruled a record, and other types stay valid" {
  summary = summary_of([`[{"200":5,"404":1},{"200":7,"500":null},null]`])
  schema = summary.infer_with([rule("$[*]", :records)])
  expect schema.describe().lines()[1..] == [
    "  [*]: 1 null, 2 object",
    "    # record: the caller said so (3 keys, 4 entries, 2 rare)",
    `    ["200"]: 2 integer`,
    `    ["404"]?: 1 integer, 1 absent`,
    `    ["500"]?: 1 null, 1 absent`,
  ]
  expect agreed_verdict(schema, "[null]") == "valid"
  expect agreed_verdict(schema, `[{"404":1}]`) == `$[0]["200"] is missing`
}

test "max_keys prevents a record" {
  rulings = [rule("$", :records)]
  expect summary_of(pages(5000)).infer_with(rulings) fails Refusal {
    path: "$",
    reason: :over_limits,
  }

  expect summary_of(pages(3)).infer_with(rulings).record()?.fields.size == 5
}

test "a ruled tag takes the place of the one with the most bits" {
  var summary = summary_of(numbered(5, [
    `{"device":"d1","kind":"door","open":true}`,
    `{"device":"d2","kind":"door","open":true,"battery":9}`,
    `{"device":"d3","kind":"meter","kwh":1.5}`,
    `{"device":"d4","kind":"meter","kwh":1.5,"battery":9}`,
  ]))

  rulings = [rule("$", :tagged_by("kind"))]
  schema = summary.infer_with(rulings)
  expect agreed_verdict(schema, `{"device":"d9","kind":"door","open":false}`) == "valid"
  expect schema.describe() == """
    $: 20 object
      # .device isn't the tag: the caller said otherwise (43.7 bits: .battery present, .kwh present, .open present)
      # .kind is the tag: the caller said so (30.4 bits: .kwh present, .open present)
      when .kind is "door": 10 objects
        .battery?: 5 integer, 5 absent
        .device: 10 text
        .open: 10 boolean
      when .kind is "meter": 10 objects
        .battery?: 5 integer, 5 absent
        .device: 10 text
        .kwh: 10 float

    """

  summary.add(each(`{}`, `{"kind":null}`))
  expect summary.infer_with(rulings) fails Refusal { path: "$", reason: :tag_not_text("kind") }
  expect message(summary, rulings)
    == `the ruling on $ names the tag "kind", which isn't text in every object`
}

test "a field with one value can be ruled the tag" {
  outline = rates().infer_with([rule("$", :tagged_by("base"))]).describe()
  expect outline.lines()[1..3]
    == ["  # .base is the tag: the caller said so", `  when .base is "EUR": 2 objects`]
}

test "the tag limits and max_keys prevent a tag" {
  rulings = [rule("$", :tagged_by("k"))]
  samples = numbered(102, [`{"k":"v#"}`])
  expect summary_of(samples[2..]).infer_with(rulings).union()?.variants.size == 100
  expect summary_of(samples[1..]).infer_with(rulings) fails Refusal { reason: :over_limits, .. }

  limits =
    each(Limits { max_tag_bytes: 1 }, Limits { tag_names: Set<Text>() }, Limits { max_keys: 0 })
  expect summary_of(samples[..2], limits).infer_with(rulings) fails Refusal {
    reason: :over_limits,
    ..,
  }
}

test "fixed fields are counted beside any number of ids, in any batches" {
  samples = pages(5000)
  rulings = [rule("$", :dictionaries(["total", "next"]))]
  schema = summary_of(samples).infer_with(rulings)
  expect schema.describe() == """
    $: 5002 object
      # dictionary: the caller said so
      .next?: 1 null, 5000 text, 1 absent
      .total: 5002 integer
      .*: 5000 object
        # record: every object has the same keys (1 key, 5,000 entries, 0 rare)
        .n: 5000 integer

    """

  expect schema.fixed_fields()?.field("next")?.absent == 1
  expect agreed_verdict(schema, `{"total":1,"9999":{"n":2}}`) == "valid"
  expect agreed_verdict(schema, `{"9999":{"n":2}}`) == "$.total is missing"
  expect agreed_verdict(schema, `{"total":1,"9999":7}`)
    == `$["9999"] was never integer in the samples`
  expect agreed_verdict(schema, `{"total":{"n":2}}`) == "$.total was never object in the samples"

  var merged = Summary.new()
  for batch in samples.chunks(500) { merged.merge(summary_of(batch)) }
  expect merged.infer_with(rulings) == schema
}

test "past max_keys, a fixed field can't look like data" {
  rulings = [rule("$", :dictionaries(["1"]))]
  expect summary_of(pages(5000)).infer_with(rulings) fails Refusal { reason: :over_limits, .. }
  expect summary_of(pages(3)).infer_with(rulings).fixed_fields()?.field("1")?.absent == 4
}

test "a fixed field can't be one of over max_keys names" {
  samples = numbered(4, [`{"k#":1,"#":1}`])
  var summary = summary_of(samples[..3], Limits { max_keys: 3 })
  expect message(summary, [rule("$", :dictionaries(["k0"]))]) == "obeyed"
  expect summary.infer_with([rule("$", :dictionaries(["x"]))]) fails Refusal {
    reason: :field_never_seen("x"),
    ..,
  }

  summary.add(samples[3])
  expect message(summary, [rule("$", :dictionaries([]))]) == "obeyed"
  expect summary.infer_with([rule("$", :dictionaries([each("k0", "x")]))]) fails Refusal {
    reason: :over_limits,
    ..,
  }
}

test "if every key is a fixed field, no other is valid" {
  schema = rates().infer_with([rule("$.rates", :dictionaries(["GBP", "USD"]))])
  expect schema.describe().ends_with("    .USD: 2 float\n    .*: nothing\n")
  expect agreed_verdict(schema, `{"base":"EUR","rates":{"GBP":1.5,"USD":1.5}}`) == "valid"
  expect agreed_verdict(schema, `{"base":"EUR","rates":{"GBP":1.5,"USD":1.5,"JPY":1.5}}`)
    == "$.rates.JPY was never float in the samples"
}

test "a fixed field has to be in some object, at each position that's reached" {
  expect message(rates(), [rule("$.rates", :dictionaries(["JPY"]))])
    == `the ruling on $.rates names the fixed field "JPY", which no object has`
  expect users_and_scores().infer_with([rule("$.data", :dictionaries(["ann"]))]) fails Refusal {
    path: "$.data",
    reason: :field_never_seen("ann"),
  }
}

test "the order and repetition of fixed fields don't matter" {
  first = rule("$.rates", :dictionaries(["GBP", "USD"]))
  second = rule(`$["rates"]`, :dictionaries(["USD", "GBP", "USD"]))
  expect rates().infer_with([first, second]) == rates().infer_with([first])
  expect rates().infer_with([first, rule("$.rates", :dictionaries(["GBP"]))]) fails Refusal {
    reason: :conflict,
    ..,
  }
}

test "a path can pick a variant, and is read as the rulings above leave the schema" {
  summary = users_and_scores()
  outer = rule(`$("scores").data`, :dictionaries([]))
  inner = rule(`$("scores").data.*`, :records)
  schema = summary.infer_with([outer, inner])
  expect summary.infer_with([inner, outer]) == schema

  unruled = summary.infer()
  expect (try schema.object).tags == (try unruled.object).tags
  expect schema.describe().contains("# .type is the tag: it predicts the shape best (66.0 bits")
  expect (try (try schema.union()).variant("user")) == (try (try unruled.union()).variant("user"))
  expect schema.describe().lines()[5..9].map(line => line.trim()) == [
    ".*: 20 object",
    "# record: the caller said so (2 keys, 30 entries, 0 rare)",
    `["2026"]: 20 integer`,
    `["2027"]?: 10 integer, 10 absent`,
  ]

  late = `{"type":"scores","data":{"cy":{"2027":1}}}`
  expect agreed_verdict(schema, late.replace("2027", "2026")) == "valid"
  expect agreed_verdict(schema, late) == `$.data.cy["2026"] is missing`
  expect agreed_verdict(summary.infer_with([outer]), late) == "valid"
}

test "a path goes into every variant that it can" {
  summary = users_and_scores()
  outline = summary.infer_with([rule("$.data", :dictionaries([]))]).describe()
  (scores, user) = outline.cut_text(`when .type is "user"`)
  expect scores.contains(".*: 20 object\n") and (try user).contains(".*: 10 integer, 10 text\n")

  ann = rule("$.data.ann", :dictionaries([]))
  expect agreed_verdict(
    summary.infer_with([ann]),
    `{"type":"scores","data":{"ann":{"x":1},"bob":{"2026":2,"2027":3}}}`,
  ) == "valid"
  expect summary.infer_with([ann, rule(`$("scores").data`, :dictionaries([]))]) fails Refusal {
    path: "$.data.ann",
    reason: :no_objects,
  }
}

test "two rulings may reach the same objects only if they're equal" {
  summary = users_and_scores()
  both = rule("$.data", :dictionaries([]))
  expect summary.infer_with([both, rule(`$("user").data`, :dictionaries([]))])
    == summary.infer_with([both])
  expect summary.infer_with([rule(`$("user").data`, :records), both]) fails Refusal {
    path: `$("user").data`,
    reason: :conflict,
  }
}

test "a malformed path is refused" {
  path = each("", "rates", "$.", "$[0]", `$["rates`, `$("EUR")`)
  expect rates().infer_with([rule(path, :records)]) fails Refusal { reason: :malformed_path, .. }
  expect message(rates(), [rule(path, :records)]) == "the path {json.quote(path)} is malformed"
}

test "a path that reaches no objects is refused" {
  path = each("$.rate", "$.base", "$.*", "$[*]", `$("EUR").rates`)
  expect message(rates(), [rule(path, :records)]) == "the ruling on {path} reaches no objects"
  expect Summary.new().infer_with([rule("$", :records)]) fails Refusal {
    path: "$",
    reason: :no_objects,
  }
}

test "a ruling isn't blamed for one above it that's refused" {
  rulings = [rule(`$["1"]`, :records), rule("$", :records)]
  expect summary_of(pages(1000)).infer_with(rulings) fails Refusal {
    path: "$",
    reason: :over_limits,
  }
}

test "a refusal's message is safe to print" {
  expect message(rates(), [rule("$.\u{1b}\u{9b}", :records)])
    == `the path "$.\u001b\u009b" is malformed`
  expect message(rates(), [rule("$[\"\u{202e}\"]", :records)])
    == `the ruling on $["\u202e"] reaches no objects`
}
