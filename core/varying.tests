import ./features { find_features }
import ./reading
import ./tally { Tally }
import ./weights { outside_lists }

// The field "v" has the first value in the objects of one tag, and the second in all the others.
// An empty text leaves it out.
fn groups_of(sizes: [Size], first: Str, second: Str, limits: Limits) -> Groups {
  var root = Tally {}
  for tag, size in sizes {
    v = if tag == 0 { first } else { second }
    sample = "\{\"tag\":\"{tag}\"{if v.is_empty() { "" } else { ",\"v\":{v}" }}}"
    for _ in 0..size {
      root.add(reading.parse(sample, 100).root(), outside_lists, limits)
    }
  }

  objects = root.objects else panic("objects were added")
  :by_key(groups) = objects.breakdown else panic("there are two keys")
  groups
}

fn all_fields(groups: Groups) -> Map<Str, GroupedColumn> {
  from groups

  var fields = Map<Str, GroupedColumn>()
  for at in 0..groups.by_label.size {
    for name, field in groups.by_label.value_at(at).fields {
      fields.get_or_insert(name, GroupedColumn.new()).add(at, field)
    }
  }

  fields
}

const values: List<Str> = [
  "1",
  "2.5",
  "null",
  "[]",
  `[1,"s"]`,
  `{}`,
  `{"p":1}`,
  `{"p":1,"q":"s"}`,
  `{"1":1,"2":"s"}`,
  `{"p":1,"2":"s"}`,
  `{"p":1,"q":"s","r":1}`,
]

// A # is the value.
const places: List<Str> = ["#", "[#]", `{"in":#}`, `{"7":#}`, `[{"a":[{"b":[#]}]}]`]

// A side with one object, or with more keys than max_keys, is judged differently from the whole.
test "the search finds the same features in the varying fields as in all the fields" {
  limits = Limits { max_keys: each(2, 1000) }
  sizes: List<Size> = [each(1, 3), 3, 3]
  place = each(places)
  placed = values.map(value => place.replace("#", value))
  for first in placed + [""] {
    for second in placed {
      groups = groups_of(sizes, first, second, limits)
      varying = varying_fields(groups, limits, Thresholds {})
      expect find_features(groups, varying, 0, limits, Thresholds {})
        == find_features(groups, all_fields(groups), 0, limits, Thresholds {})
    }
  }
}
