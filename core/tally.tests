const small = Limits { max_tag_values: 2, max_tag_bytes: 3 }

fn tally_of(samples: [Str], limits: Limits = small) -> Tally {
  var tally = Tally {}
  for sample in samples {
    tally.add(reading.parse(sample, 100).root(), weights.outside_lists, limits)
  }

  tally
}

// Lists each group's candidates with their values, its other fields and its count.
fn groups_of(tally: Tally) -> List<Text> {
  objects = tally.objects else return []
  :by_key(groups) = objects.breakdown else return []
  groups.by_label
    .map((label, group) => {
      var words = group.fields.keys()
      for at, position in label {
        words.push(
          "{groups.candidates.key_at(at)}={groups.candidates.value_at(at).key_at(position)}"
        )
      }

      "{words.sorted().join(" ")}: {group.count}"
    })
    .sorted()
}

test "objects are grouped by the fields that are still candidates, in any two batches" {
  start: List<Str> = [
    `{"a": "x", "b": "p"}`,
    `{"b": "q", "a": "x"}`,
    `{"a": "y", "b": "q", "n": 1}`,
  ]
  by_a = "a=x b: 3, a=y b n: 1"
  (last, expected) = each(
    (`{"b": "q", "a": "x"}`, "a=x b=p: 1, a=x b=q: 2, a=y b=q n: 1"),
    (`{"a": "x", "b": "r"}`, by_a),
    (`{"a": "x", "b": null}`, by_a),
    (`{"a": "x"}`, by_a),
    (`{}`, "a b n: 4"),
  )

  samples = start + [last]
  split = each(0..=4)
  var tally = tally_of(samples[split..])
  tally.merge(tally_of(samples[..split]), small)
  expect groups_of(tally).join(", ") == expected
}

test "a field that holds a long text isn't a candidate" {
  expect groups_of(tally_of([`{"a": "xyz", "b": "x"}`, `{"a": "x", "b": "long"}`]))
    == ["a=x b: 1", "a=xyz b: 1"]
}

test "past max_keys, names are counted apart until there are too many, in any two batches" {
  limits = Limits { max_keys: 2 }
  (last, named, others) = each((`{"b": 1}`, "a: 2, b: 2", 3), (`{"c": 1}`, "", 7))
  samples: List<Str> = [`{"a": "x", "1": 1}`, `{"2": 1, "3": 1, "a": 1}`, `{"b": 1}`, last]
  split = each(0..=4)
  var tally = tally_of(samples[split..], limits)
  tally.merge(tally_of(samples[..split], limits), limits)

  :pooled(pool) = (try tally.objects).breakdown else panic("there are over two keys")
  counts = pool.named.fields.map((name, field) => "{name}: {field.counts.total()}")
  expect counts.sorted().join(", ") == named
  expect pool.named.count == 4 and pool.others.counts.total() == others
}
