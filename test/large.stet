// Runs the package on many samples, on a wide one and on the deepest that its limits allow.
import shapes { Limits, Range, Ruling, Summary }
import ./ensuring { ensure }

fn event(n: Int) -> Text {
  type = n % 20
  body = "\{\"field{type}\":1,\"by\":\{\"{n}\":1.5}}"
  "\{\"id\":\"e{n}\",\"type\":\"t{type}\",\"region\":\"r{n % 7}\",\"body\":{body}}"
}

fn many_samples() {
  count = 100_000
  var whole = Summary.new(), batches = List.filled(9, Summary.new())
  for n in 0..count {
    whole.add(event(n))
    batches[n % 9].add(event(count - 1 - n))
  }

  var merged = Summary.new()
  for batch in take batches { merged.merge(batch) }
  schema = whole.infer()
  ensure(merged.infer() == schema, "batches give the same schema")
  ensure(
    schema.union() is some(union) and union.tag == "type" and union.variants.size == 20,
    "the tag is found",
  )
  for n in 0..count { schema.check(event(n)) }
}

fn wide_sample() {
  count = 200_000
  sample = "\{{List.filled_by(count, n => "\"key{n}\":[{n}]").join(",")}}"
  var summary = Summary.new()
  summary.add(sample)
  schema = summary.infer()
  ensure(schema.dictionary()?.counts.lists == count, "every value is counted")
  ensure(
    schema.describe(ranges: true).ends_with("(from 0 to {count - 1})\n"),
    "their range is shown",
  )
  schema.check(sample)
}

// One list has a million items, and the other 39 have ten. The summary is then doubled until it has
// nearly as many items as can be counted.
fn uneven_lists() {
  var summary = Summary.new()
  for n in 0..40 {
    usual = if n % 2 == 0 { `{"sku":1},` } else { `{},` }
    tens = List.filled(if n == 0 { 100_000 } else { 1 }, usual.repeat(9) + `{}`)
    summary.add("\{\"type\":\"{n % 2}\",\"items\":[{tens.join(",")}]}")
  }

  ensure((copy summary).infer().union()?.tag == "type", "one long list doesn't hide the tag")
  for _ in 0..35 { summary.merge(copy summary) }
  ensure(summary.infer().union()?.tag == "type", "nor does it at the largest counts")
}

fn many_ids() {
  var summary = Summary.new()
  for _ in 0..20 { summary.add(`{"type":"user","data":{"name":"a","total":3}}`) }
  for n in 0..200_000 {
    summary.add("\{\"type\":\"scores\",\"data\":\{\"{n}\":5,\"total\":5}}")
  }

  ensure(summary.infer().union()?.tag == "type", "many ids don't hide the tag")
}

// Every level has a candidate for a tag, so each recursion goes all the way down.
fn deepest_samples() {
  samples = List.filled_by(
    6,
    n => "\{\"t\":\"{n % 2}\",\"k{n % 2}\":1,\"in\":".repeat(1000) + "1" + "}".repeat(1000),
  )
  var summary = Summary.new(Limits { max_depth: 1000 })
  for sample in samples { summary.add(sample) }
  summary.merge(copy summary)
  schema = summary.infer()
  ensure(schema.union()?.tag == "t", "the tag is found")
  ensure(schema.describe().lines().size > 2000, "every level is described")
  ensure(schema.to_json_schema().count("properties") == 2000, "every level is exported")
  for sample in samples { schema.check(sample) }
}

// At each level, one value of the tag has dictionaries, and all the others have records with one
// id.
fn records_beside_dictionaries() {
  var summary = Summary.new()
  for n in 0..180 {
    var inner = "1"
    for level in 0..90 {
      inner = "\{\"1\":{inner}{if level == n / 2 { ",\"{n + 2}\":1" } else { "" }}}"
    }

    summary.add("\{\"t\":\"{n / 2}\",\"v\":{inner}}")
  }

  ensure(summary.infer().counts.objects == 180, "comparing them both ways doesn't take forever")
}

// There are as many names as max_keys allows, and each is a fixed field with a ruling of its own.
fn fixed_fields_among_ids() {
  count = 300_000
  var summary = Summary.new()
  for n in 0..count { summary.add("\{\"f{n % 1000}\":\{\"a\":1},\"{n}\":1}") }

  names = List.filled_by(1000, n => "f{n}")
  var rulings = names.map(name => Ruling { path: "$.{name}", decision: :dictionaries([]) })
  rulings.push(Ruling { path: "$", decision: :dictionaries(names) })
  schema = summary.infer_with(rulings)
  ensure(schema.dictionary()?.counts.total() == count, "only the ids' values are the dictionary's")
  ensure(
    schema.fixed_fields()?.fields.count(field => field.schema.dictionary()?.counts.integers == 300)
      == 1000,
    "every fixed field is counted, and its ruling obeyed",
  )
}

// Every level has a ruling, and they're of each kind in turn.
fn deepest_rulings() {
  sample = `{"t":"a","in":`.repeat(1000) + "1" + "}".repeat(1000)
  var summary = Summary.new(Limits { max_depth: 1000 })
  summary.add(sample)
  schema = summary.infer_with(List.filled_by(1000, level => Ruling {
    path: "$" + ".in".repeat(level),
    decision: match level % 3 {
      0 => :records
      1 => :tagged_by("t")
      else => :dictionaries(["in"])
    },
  }))

  ensure(schema.describe().count("the caller said so") == 1000, "every ruling is obeyed")
  ensure(schema.to_json_schema().count("properties") == 1000, "every ruled level is exported")
  schema.check(sample)
}

// Each end has ten million digits, in its whole part, its fraction or its exponent. That mustn't
// slow down the numbers that come after it.
fn longest_numbers() {
  zeros = "0".repeat(10_000_000)
  for long in ["1{zeros}", "1.{zeros}", "1e1{zeros}", "1e{zeros}"] {
    var summary = Summary.new()
    for number in ["{long}1", "{long}2", "-{long}2", "-{long}1"] { summary.add(number) }
    for n in 0..200_000 {
      var batch = Summary.new()
      batch.add(["1", "-1"][n % 2])
      summary.merge(batch)
      summary.add("1.0")
    }

    ensure(
      summary.infer().range == Range { smallest: "-{long}2", largest: "{long}2" },
      "the last digit decides",
    )
  }
}

fn main() {
  many_samples()
  wide_sample()
  uneven_lists()
  many_ids()
  deepest_samples()
  records_beside_dictionaries()
  fixed_fields_among_ids()
  deepest_rulings()
  longest_numbers()
}
