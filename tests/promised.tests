// Feeds in which one variant always has a field that the other lacks, as README.md promises to
// find.

import random
import shapes { Schema }
import ./feeds { Feed, RareObjects, with_rare_objects }
import ./helpers { numbered, rule, schema_of, summary_of, verdict }
import ./signs { signed_feed }

// Returns the schema, once it's seen to have just the variants that ruling `tag` the tag gives.
fn tagged_schema(samples: [Text], tag: Str) -> Schema {
  schema = schema_of(samples)
  expect schema.union()?.tag == tag
  expect schema.union() == summary_of(samples).infer_with([rule("$", :tagged_by(tag))]).union()
  schema
}

test "the tag is found, however each variant holds the levels above the field" (seed: u64) {
  made = signed_feed(seed)
  _ = tagged_schema(each(made, with_rare_objects(made, seed)).samples, "t")
}

test "without the field, the ids and the rare names that each has make no tag" {
  expect schema_of(signed_feed(u64(each(0..200)), has_sign: false).samples).union() is none
}

// Each of 30 optional objects is in two circles and two boxes.
fn figures_with_rare_objects(circle: Str) -> List<Text> {
  var samples = List.filled(20, copy circle) + List.filled(20, copy `"type":"box"`)
  for k in 0..30 {
    (a, b) = (k % 20, (k + 1) % 20)
    samples[a] += ",\"o{k}\":{`{"x":1,"y":1,"z":1}`}"
    samples[b] += ",\"o{k}\":{`{"x":1}`}"
    samples[20 + a] += ",\"o{k}\":{`{"y":1}`}"
    samples[20 + b] += ",\"o{k}\":{`{"z":1}`}"
  }

  samples.map(members => "\{{members}}")
}

test "rare objects don't hide the tag, and don't make one" {
  schema = tagged_schema(figures_with_rare_objects(`"type":"circle","radius":1`), "type")
  expect verdict(schema, `{"type":"circle"}`) == "$.radius is missing"
  expect verdict(schema, `{"type":"box","radius":1}`) == "$.radius wasn't in the samples"
  expect schema_of(figures_with_rare_objects(`"type":"circle"`)).union() is none
}

test "nor do hundreds that are drawn at random" {
  set_time_limit(120s)
  (size, rare) = each(
    (20, RareObjects { count: 100, percent: 15, fields: 6, values: ["1"] }),
    (100, RareObjects { count: 500, percent: 3, fields: 10, values: ["1"] }),
  )
  var rng = random.new(u64(each(0..30)))
  samples = numbered(size, [`{"type":"circle","radius":1}`, `{"type":"box"}`])
  _ = tagged_schema(rare.added_to(samples, edit rng), "type")
}

test "nor do they if few of the other variant's samples have a place for the field" {
  in_records = numbered(20, [`{"t":"a","a":{"b":{"c":1}}}`])
    + numbered(12, [`{"t":"b"}`])
    + numbered(5, [`{"t":"b","a":{}}`])
    + numbered(3, [`{"t":"b","a":{"b":{}}}`])

  // Few of the values of the other variant's dictionaries are objects.
  in_dictionaries = numbered(10, [
    `{"t":"a","v":[[{"#":{"only":1}}]]}`,
    `{"t":"a","v":[[{"#a":{"only":1},"#b":{"only":1}}],[{"#c":{"only":1}}]]}`,
  ])
    + numbered(4, [
      `{"t":"b","v":[[{"#a":"x"},{"#b":"x"}],[{"#c":"x"},{"#d":"x"}]]}`,
      `{"t":"b","v":[[{"#":1}]]}`,
      `{"t":"b","v":[[{"#a":[],"#b":[]}]]}`,
      `{"t":"b","v":[[{"#":{"a":1}}]]}`,
      `{"t":"b","v":[[{"#a":{},"#b":{}}]]}`,
    ])

  made = Feed { samples: each(in_records, in_dictionaries) }
  _ = tagged_schema(with_rare_objects(made, u64(each(350..360))).samples, "t")
}

test "a field below a key that a record and a dictionary both have reveals the tag" {
  samples = List.filled_by(each(20, 500, 5000), n => n).flat_map(n => [
    copy `{"type":"user","d":{"main":{"name":1}}}`,
    `{"type":"team","d":{"main":{"size":1},"N":{"size":1},"M":{"size":1}}}`
      .replace("N", "{2 * n}")
      .replace("M", "{2 * n + 1}"),
  ])

  schema = tagged_schema(samples, "type")
  expect verdict(schema, `{"type":"team","d":{"99999":{"size":2}}}`) == "valid"
  expect verdict(schema, `{"type":"user","d":{"main":{"size":1}}}`)
    == "$.d.main.size wasn't in the samples"
}

test "payloads of text with tags of their own reveal the tag above them" {
  events = List.filled_by(4 * each(5, 50), n => n % 4).flat_map(k => [
    `{"source":"git","data":{"action":"aK","pK":"x","qK":"x"}}`.replace("K", "{k}"),
    `{"source":"pay","data":{"event":"eK","rK":"x","sK":"x"}}`.replace("K", "{k}"),
  ])

  schema = tagged_schema(events, "source")
  for (source, tag) in [("git", "action"), ("pay", "event")] {
    payloads = try (try (try (try schema.union()).variant(source)).field("data")).schema.union()
    expect payloads.tag == tag and payloads.variants.size == 4
    for variant in payloads.variants {
      expect variant.record.fields.map(field => field.is_required()) == [true, true]
    }
  }

  expect verdict(schema, `{"source":"git","data":{"action":"a1","p1":"y","q1":"z"}}`) == "valid"
  expect verdict(schema, `{"source":"git","data":{}}`) == "$.data.action is missing"
}

fn stock_and_prices(shops: Size, price: Str) -> List<Text> {
  List.filled_by(shops, n => n).flat_map(n => [
    copy `{"type":"stock","by_shop":{"1":{"count":1}}}`,
    "\{\"type\":\"price\",\"by_shop\":\{\"{n}\":{price}}}",
  ])
}

test "a field below an id that one variant always has reveals the tag, and the id doesn't" {
  shops = each(20, 500)
  schema = tagged_schema(stock_and_prices(shops, `{"cents":1}`), "type")
  expect verdict(schema, `{"type":"price","by_shop":{"777":{"cents":5}}}`) == "valid"
  expect verdict(schema, `{"type":"stock","by_shop":{"1":{"cents":1}}}`)
    == `$.by_shop["1"].cents wasn't in the samples`
  expect schema_of(stock_and_prices(shops, `{"count":1}`)).union() is none
}

test "it's the same with a third variant, whichever two of them differ" {
  (stock, orders, prices) = each(
    (`{"1":{"n":1}}`, `{"1":{"n":1}}`, `{"#":{"cents":1}}`),
    (`{"1":{"x":1},"2":{}}`, `{"1":{},"2":{"x":1}}`, `{"#":{}}`),
  )
  samples = [("stock", stock), ("order", orders), ("price", prices)].flat_map(
    ((type, shops)) => numbered(20, ["\{\"type\":\"{type}\",\"by_shop\":{shops}}"])
  )
  _ = tagged_schema(samples, "type")
}
