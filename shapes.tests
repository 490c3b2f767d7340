test "samples are counted, in one summary or in several" {
  var first = Summary.new(), second = Summary.new()
  first.add(`{"a": [1, null]}`)
  second.add(`{"a": [2.5], "b": true}`)
  second.add("7")
  first.merge(second)
  expect first.sample_count() == 3
}

test "a sample that's refused changes nothing" {
  var summary = Summary.new()
  summary.add(`{"a": 1}`)
  before = copy summary
  expect summary.add(`{"a": 1, "b": `) fails json.Error { cause: :not_json, .. }
  expect summary.add("") fails json.Error { cause: :not_json, .. }
  expect summary.add(`{"a": 1, "\u0061": 2}`) fails json.Error { cause: :duplicate_name, .. }
  expect summary.add(`{"\ud800": 1, "\ud801": 2}`) fails json.Error { cause: :duplicate_name, .. }
  expect summary.add("[".repeat(101) + "]".repeat(101)) fails json.Error { cause: :too_deep, .. }
  expect summary == before
}

// The proofs take this for granted.
test "a repeated key is refused at any depth, in an object of any size" {
  (open, close) = each(("[", "]"), (`{"a":`, "}"))
  levels = each(0, 1, 100, 999)
  size = each(1, 20, 2000)
  members = List.filled_by(size, n => "\"k{n}\":1").join(",")
  object = "\{{members},\"k{each(0, size - 1)}\":2}"
  var summary = Summary.new(Limits { max_depth: 1000 })
  expect summary.add(open.repeat(levels) + object + close.repeat(levels)) fails json.Error {
    cause: :duplicate_name,
    ..,
  }
}

test "summaries with different limits aren't merged" {
  limits = each(Limits { max_keys: 5 }, Limits { tag_names: Set<Text>() }, Limits { max_depth: 99 })
  var summary = Summary.new(), other = Summary.new(limits)
  other.add("1")
  expect summary.merge(copy other) fails LimitsDiffer {}
  expect other.merge(copy summary) fails LimitsDiffer {}
  expect summary.sample_count() == 0 and other.sample_count() == 1
  expect "{LimitsDiffer {}}" == "summaries can only be merged if they have the same limits"
}

test "the order of tag_names doesn't keep summaries from being merged" {
  var summary = Summary.new(Limits { tag_names: Set<Text>.of(["a", "b"]) })
  var other = Summary.new(Limits { tag_names: Set<Text>.of(["b", "a"]) })
  other.add("1")
  summary.merge(other)
  expect summary.sample_count() == 1
}

test "the deepest sample that can be allowed is valid under its schema" {
  (open, close) = each(("[", "]"), (`{"a":`, "}"))
  sample = open.repeat(1000) + "1" + close.repeat(1000)
  var summary = Summary.new(Limits { max_depth: 1000 })
  summary.add(sample)
  summary.merge(copy summary)
  expect summary.infer().check(sample) succeeds
}

test "inferring leaves a summary as it was" {
  var summary = Summary.new()
  summary.add(`{"a": "x"}`)
  expect summary.infer().record()?.count == 1
  summary.add(`{"a": "y"}`)
  expect summary.infer().record()?.count == 2
}
