import shapes { Limits }
import ./helpers { numbered, schema_of, summary_of }

test "an outline has the counts, and the evidence for each decision" {
  samples = numbered(3, [
    `{"id": "#", "kind": "sale", "by day": {"#": 1.5}, "note": null, "n": 1}`,
    `{"id": "#", "kind": "refund", "lines": [1, "a"], "ok": true}`,
  ])

  // Four of the five features are predicted, so the bits are 4 * log2(35 / 2) - log2(5) - 1.
  expect schema_of(samples + [`{"id": "x", "kind": "refund", "lines": []}`, "null"]).describe()
    == """
      $: 1 null, 7 object
        # .id isn't the tag: it predicts too little
        # .kind is the tag: it predicts the shape best (13.2 bits: .lines present, .n present, .note present, 1 more)
        when .kind is "refund": 4 objects
          .id: 4 text
          .lines: 4 list
            [*]: 3 integer, 3 text
          .ok?: 3 boolean, 1 absent
        when .kind is "sale": 3 objects
          ["by day"]: 3 object
            # dictionary: every key looks like an id, a date or an address (3 keys, 3 entries, 3 rare)
            .*: 3 float
          .id: 3 text
          .n: 3 integer
          .note: 3 null

      """
}

test "an outline names the limit that decided" {
  expect summary_of([`{"a": 1, "b": 2}`], Limits { max_keys: 1 }).infer().describe()
    == "$: 1 object\n  # dictionary: there are more keys than max_keys\n  .*: 2 integer\n"
}

test "an outline of no samples says so" { expect schema_of([]).describe() == "$: nothing\n" }

test "an outline says why objects are records, and why a text field isn't their tag" {
  expect schema_of([`{"v": "1"}`, `{"v": "1"}`]).describe().lines() == [
    "$: 2 object",
    "  # record: every object has the same keys (1 key, 2 entries, 0 rare)",
    "  # .v isn't the tag: it always has the same value",
    "  .v: 2 text",
  ]
}

test "an outline keeps null apart from absent" {
  expect schema_of([`{"a":null}`, `{"a":null}`, `{"a":1}`, `{}`]).describe().lines().last()
    == "  .a?: 2 null, 1 integer, 1 absent"
}

test "an outline counts the rare entries, and not the rare keys" {
  samples = numbered(6, [`{"id":1}`]) + numbered(2, [`{"id":1,"x":1}`])
  expect schema_of(samples).describe().lines()[1]
    == "  # record: there are few keys (2 keys, 10 entries, 2 rare)"
}

test "an outline names the strongest feature first" {
  samples =
    numbered(9, [`{"t":"p","b":1,"z":1}`]) + [`{"t":"p","z":1}`] + numbered(10, [`{"t":"q"}`])
  expect schema_of(samples).describe().lines()[1].ends_with("bits: .z present, .b present)")
}
