// The tags that README.md promises to find. First come those whose sign is a field that one variant
// always has, then those whose sign is in nine of ten items, and then both among unrelated fields.

import random
import shapes { Counts, Schema }
import ./feeds {
  Feed, RareObjects, ids_feed, noisy_samples, split_feed, thinning_feed, uneven_feed,
  with_rare_objects,
}
import ./helpers { numbered, past_max_keys, rule, schema_of, summary_of, tag_verdicts, verdict }
import ./signs { signed_feed }

// Returns the schema, once it's seen to have just the variants that ruling `tag` the tag gives.
fn tagged_schema(samples: [Text], tag: Str) -> Schema {
  schema = schema_of(samples)
  expect schema.union()?.tag == tag
  expect schema.union() == summary_of(samples).infer_with([rule("$", :tagged_by(tag))]).union()
  schema
}

test "a field that one variant always has reveals the tag, whatever the other has there" (
  seed: u64,
) {
  expect schema_of(split_feed(seed).samples).union()?.tag == "t"
}

test "the tag is found, however each variant holds the levels above its sign" (seed: u64) {
  made = signed_feed(seed)
  _ = tagged_schema(each(made, with_rare_objects(made, seed)).samples, "t")
}

test "variants that differ only by their ids and rare names make no tag" {
  expect schema_of(signed_feed(u64(each(0..200)), has_sign: false).samples).union() is none
}

test "a field that says whether another holds a record or a dictionary is the tag" {
  schema = schema_of(numbered(10, [
    `{"type": "user", "data": {"name": "Ann", "age": 31}}`,
    `{"type": "scores", "data": {"#": 5}}`,
  ]))

  expect tag_verdicts(schema) == "type chosen"
  expect verdict(schema, `{"type": "scores", "data": {"999": 1}}`) == "valid"
  expect verdict(schema, `{"type": "user", "data": {"age": 5}}`) == "$.data.name is missing"
}

test "a tag tells a record from a dictionary that has more than max_keys ids" {
  users = numbered(20, [`{"type":"user","data":{"name":"a","age":3}}`])
  scores = past_max_keys(`{"type":"scores","data":{"#":5}}`)
  schema = schema_of(users + scores)
  expect tag_verdicts(schema) == "type chosen"

  union = try schema.union()
  values = try (try (try union.variant("scores")).field("data")).schema.dictionary()
  expect values.counts == Counts { integers: 1001 }
  record = try (try (try union.variant("user")).field("data")).schema.record()
  expect record.fields.map(field => (field.name, field.absent)) == [("age", 0), ("name", 0)]
  expect verdict(schema, `{"type":"scores","data":{"5000":1}}`) == "valid"
  expect verdict(schema, `{"type":"user","data":{"7":5}}`) == `$.data["7"] wasn't in the samples`

  var merged = summary_of(users + scores[..500])
  merged.merge(summary_of(scores[500..]))
  expect merged.infer() == schema
}

test "forgetting a dictionary's ids changes neither the tag nor its evidence" (seed: u64) {
  made = ids_feed(seed)
  limited = made.infer()
  unlimited = schema_of(made.samples)
  expect limited.union()?.tag == "t"
  expect (try limited.object).tags[0] == (try unlimited.object).tags[0]
}

test "a field below a key that a record and a dictionary both have reveals the tag" {
  samples = List.filled_by(each(20, 500, 5000), n => n).flat_map(n => [
    copy `{"type":"user","d":{"main":{"name":1}}}`,
    `{"type":"team","d":{"main":{"size":1},"N":{"size":1},"M":{"size":1}}}`
      .replace("N", "{2 * n}")
      .replace("M", "{2 * n + 1}"),
  ])

  schema = tagged_schema(samples, "type")
  expect verdict(schema, `{"type":"team","d":{"99999":{"size":2}}}`) == "valid"
  expect verdict(schema, `{"type":"user","d":{"main":{"size":1}}}`)
    == "$.d.main.size wasn't in the samples"
}

test "payloads of text with tags of their own reveal the tag above them" {
  events = List.filled_by(4 * each(5, 50), n => n % 4).flat_map(k => [
    `{"source":"git","data":{"action":"aK","pK":"x","qK":"x"}}`.replace("K", "{k}"),
    `{"source":"pay","data":{"event":"eK","rK":"x","sK":"x"}}`.replace("K", "{k}"),
  ])

  schema = tagged_schema(events, "source")
  for (source, tag) in [("git", "action"), ("pay", "event")] {
    payloads = try (try (try (try schema.union()).variant(source)).field("data")).schema.union()
    expect payloads.tag == tag and payloads.variants.size == 4
    for variant in payloads.variants {
      expect variant.record.fields.map(field => field.is_required()) == [true, true]
    }
  }

  expect verdict(schema, `{"source":"git","data":{"action":"a1","p1":"y","q1":"z"}}`) == "valid"
  expect verdict(schema, `{"source":"git","data":{}}`) == "$.data.action is missing"
}

fn stock_and_prices(shops: Size, price: Str) -> List<Text> {
  List.filled_by(shops, n => n).flat_map(n => [
    copy `{"type":"stock","by_shop":{"1":{"count":1}}}`,
    "\{\"type\":\"price\",\"by_shop\":\{\"{n}\":{price}}}",
  ])
}

test "a field below an id that one variant always has reveals the tag, and the id doesn't" {
  shops = each(20, 500)
  schema = tagged_schema(stock_and_prices(shops, `{"cents":1}`), "type")
  expect verdict(schema, `{"type":"price","by_shop":{"777":{"cents":5}}}`) == "valid"
  expect verdict(schema, `{"type":"stock","by_shop":{"1":{"cents":1}}}`)
    == `$.by_shop["1"].cents wasn't in the samples`
  expect schema_of(stock_and_prices(shops, `{"count":1}`)).union() is none
}

test "a field below an id reveals the tag, whichever two of three variants differ" {
  (stock, orders, prices) = each(
    (`{"1":{"n":1}}`, `{"1":{"n":1}}`, `{"#":{"cents":1}}`),
    (`{"1":{"x":1},"2":{}}`, `{"1":{},"2":{"x":1}}`, `{"#":{}}`),
  )
  samples = [("stock", stock), ("order", orders), ("price", prices)].flat_map(
    ((type, shops)) => numbered(20, ["\{\"type\":\"{type}\",\"by_shop\":{shops}}"])
  )
  _ = tagged_schema(samples, "type")
}

test "a difference in nine of ten items reveals the tag, however long the lists are" (seed: u64) {
  expect schema_of(uneven_feed(seed).samples).union()?.tag == "t"
}

// Returns an order and a page of users for each length from 1 to 50.
fn orders_and_users() -> List<Text> {
  var samples = List<Text>()
  for length in 1..=50 {
    for (type, item) in [("orders", `{"sku":"s"}`), ("users", `{"name":"n"}`)] {
      items = List.filled_by(length, at => if at % 10 == 9 { `{"more":true}` } else { item })
      samples.push("\{\"type\":\"{type}\",\"items\":[{items.join(",")}]}")
    }
  }

  samples
}

test "a field in nine of ten items reveals the tag, though the lists vary in length" {
  schema = schema_of(orders_and_users())
  expect tag_verdicts(schema) == "type chosen"
  expect (try schema.union()).variants.map(variant => variant.record.count) == [50, 50]
  expect schema.describe().lines()[2..9].map(line => line.trim()) == [
    `when .type is "orders": 50 objects`,
    ".items: 50 list",
    "[*]: 1275 object",
    "# record: there are few keys (2 keys, 1,275 entries, 105 rare)",
    ".more?: 105 boolean, 1170 absent",
    ".sku?: 1170 text, 105 absent",
    `when .type is "users": 50 objects`,
  ]

  expect verdict(schema, `{"type":"orders","items":[{"name":"n"}]}`)
    == "$.items[0].name wasn't in the samples"
}

test "a field in nine of ten items reveals the tag if each sample is added 100 times" {
  samples = orders_and_users().flat_map(sample => List.filled(100, copy sample))
  expect tag_verdicts(schema_of(samples)) == "type chosen"
}

test "a field in nine of ten items reveals the tag of objects that are themselves in a list" {
  schema = schema_of(["[{orders_and_users().join(",")}]"])
  expect tag_verdicts((try schema.items).value) == "type chosen"
}

test "twenty samples are enough to find a real tag among the noise" {
  var rng = random.new(20)
  for _ in 0..100 {
    expect schema_of(noisy_samples(edit rng, 20, has_variants: true)).union()?.tag == "t1"
  }
}

test "rare objects hide no tag whose sign is a field, or is in nine of ten items" (
  seed: u64,
  noise: u64,
) {
  made = each(split_feed(seed), ids_feed(seed), uneven_feed(seed, longest: 30))
  expect schema_of(with_rare_objects(made, noise).samples).union()?.tag == "t"
}

test "rare objects hide no tag, wherever the other variant's samples stop short of its sign" (
  seed: u64,
) {
  expect schema_of(with_rare_objects(thinning_feed(seed), seed).samples).union()?.tag == "t"
}

// Each of 30 optional objects is in two circles and two boxes.
fn figures_with_rare_objects(circle: Str) -> List<Text> {
  var samples = List.filled(20, copy circle) + List.filled(20, copy `"type":"box"`)
  for k in 0..30 {
    (a, b) = (k % 20, (k + 1) % 20)
    samples[a] += ",\"o{k}\":{`{"x":1,"y":1,"z":1}`}"
    samples[b] += ",\"o{k}\":{`{"x":1}`}"
    samples[20 + a] += ",\"o{k}\":{`{"y":1}`}"
    samples[20 + b] += ",\"o{k}\":{`{"z":1}`}"
  }

  samples.map(members => "\{{members}}")
}

test "rare objects don't hide the tag, and don't make one" {
  schema = tagged_schema(figures_with_rare_objects(`"type":"circle","radius":1`), "type")
  expect verdict(schema, `{"type":"circle"}`) == "$.radius is missing"
  expect verdict(schema, `{"type":"box","radius":1}`) == "$.radius wasn't in the samples"
  expect schema_of(figures_with_rare_objects(`"type":"circle"`)).union() is none
}

test "hundreds of random rare objects don't hide the tag" {
  set_time_limit(120s)
  (size, rare) = each(
    (20, RareObjects { count: 100, percent: 15, fields: 6, values: ["1"] }),
    (100, RareObjects { count: 500, percent: 3, fields: 10, values: ["1"] }),
  )
  var rng = random.new(u64(each(0..30)))
  samples = numbered(size, [`{"type":"circle","radius":1}`, `{"type":"box"}`])
  _ = tagged_schema(rare.added_to(samples, edit rng), "type")
}

test "rare objects don't hide a sign that few of the other variant's samples have a place for" {
  in_records = numbered(20, [`{"t":"a","a":{"b":{"c":1}}}`])
    + numbered(12, [`{"t":"b"}`])
    + numbered(5, [`{"t":"b","a":{}}`])
    + numbered(3, [`{"t":"b","a":{"b":{}}}`])

  // Few of the values of the other variant's dictionaries are objects.
  in_dictionaries = numbered(10, [
    `{"t":"a","v":[[{"#":{"only":1}}]]}`,
    `{"t":"a","v":[[{"#a":{"only":1},"#b":{"only":1}}],[{"#c":{"only":1}}]]}`,
  ])
    + numbered(4, [
      `{"t":"b","v":[[{"#a":"x"},{"#b":"x"}],[{"#c":"x"},{"#d":"x"}]]}`,
      `{"t":"b","v":[[{"#":1}]]}`,
      `{"t":"b","v":[[{"#a":[],"#b":[]}]]}`,
      `{"t":"b","v":[[{"#":{"a":1}}]]}`,
      `{"t":"b","v":[[{"#a":{},"#b":{}}]]}`,
    ])

  made = Feed { samples: each(in_records, in_dictionaries) }
  _ = tagged_schema(with_rare_objects(made, u64(each(350..360))).samples, "t")
}
