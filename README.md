# shapes
This Stet package is for when you have a pile of JSON documents and no description of them. It learns
a schema from those samples, shows you the evidence for it, and checks other documents against it.

At each position, it decides what the objects are. *Records* have fixed fields, and *dictionaries* have
arbitrary keys, such as ids. A *union* has a text field, its *tag*, that says which of several records,
or *variants*, each object is.

## Infer a schema, and check a document
Run `stet add DIR local/shapes` in your project, where DIR is this folder. Then add your samples to a
`Summary`, and infer from that.

```stet
import local/shapes { Summary }

fn main() {
  var summary = Summary.new()
  for _ in 0..3 {
    summary.add(`{"kind": "circle", "radius": 1.5, "label": null}`)
    summary.add(`{"kind": "box", "sides": [2, 3]}`)
  }

  summary.add(`{"kind": "circle", "radius": 2}`)
  schema = summary.infer()
  Console.print(schema.describe())
  schema.check(`{"kind": "box"}`) catch e { Console.print("{e}") }
}
```
```text
$: 7 object
  # .kind is the tag: it predicts the shape best (6.7 bits: .radius present, .sides present)
  when .kind is "box": 3 objects
    .sides: 3 list
      [*]: 6 integer
  when .kind is "circle": 4 objects
    .label?: 3 null, 1 absent
    .radius: 1 integer, 3 float

$.sides is missing
```

Each line of this outline counts the types at one position. A `?` marks an optional field, and a `#`
gives the evidence for a decision.

Only what was seen is valid. `check` refuses a field, a tag value or a type that no sample had, however
rare it is in the feed. The exception is that an integer is allowed where floats were seen.

| Call | What it does |
|-|-|
| `Summary.new(limits)` | Starts an empty summary. The `Limits` are optional. |
| `summary.add(sample)` | Counts one document. It fails if that isn't JSON, repeats a key, is too deep or is over 1 GiB. |
| `summary.merge(other)` | Adds another summary's samples. It fails if their limits differ. |
| `summary.infer(thresholds)` | Returns a `Schema`. The `Thresholds` are optional. |
| `summary.infer_with(rulings, thresholds)` | Does the same, but obeys your rulings, or fails with a `Refusal`. |
| `schema.check(document)` | Fails with a `Mismatch` that says where the document departs from the schema, or with a `json.Error` if it can't be read. |
| `schema.describe()` | Returns the outline. With `ranges: true`, that also has the range of the numbers at each position. |
| `schema.to_json_schema()` | Returns a JSON Schema (2020-12). |

A `Schema` is plain data, defined in core/schema.stet. It has the `counts` of each type, the `range` of
its numbers, the `items` of its lists, and one of `record()`, `dictionary()` and `union()` for its
objects. A dictionary may also have `fixed_fields()`. The evidence is in `object.keys` and
`object.tags`. Every limit and threshold is in core/settings.stet.

The outline, paths and the messages of mismatches and refusals are safe to print. Control characters,
line separators and marks that change the direction of text are escaped there, as in `$["a\u009b"]`.
A `Schema`, a `Problem`, the exported JSON Schema and the fields of a `Refusal` keep the real characters.

demo/main.stet merges two batches and checks new events. To try your own samples, one on each line,
run these in this folder. The program also takes `--ranges` or `--json-schema`.

    stet build demo/lines.stet -o tmp/lines
    tmp/lines < samples.jsonl

## What's proved, and what's only tested
The proofs say that a schema is true of its samples, whatever it decides. They don't say that it
decides well.

**These are proved** for any samples, limits, thresholds, rulings and batches, in calls that return:
- `check` never finds a mismatch in a sample that the schema came from.
- At every depth, the counts of each type, and of the objects in each record and variant, are the true
  counts. Every key in a record's objects is one of its fields or its tag, and every object in a union
  is one of its variants. A dictionary's fixed fields are counted as a record's are, and its values are
  just those of the other keys.
- A field is required exactly when all its objects have it, and nullable exactly when one has a null
  in it. Its absences are the objects that lack its key, so a null is never one.
- Order and batching change none of those counts and absences, as long as the same decisions are made.
- `check` accepts a document exactly when Stet's JSON parser takes it, it has every required field,
  and the schema allows each of its types, fields and tag values.
- A sample is refused exactly when that parser refuses it, and a merge exactly when the limits
  differ. Either leaves the summary as it was. Each sample that's accepted counts once.

The proofs about samples suppose that no object repeats a key. core/truth.stet and core/validity.stet
define "true" and "valid", and proved.stet has the rules about several calls.

**These are proved of one step.** That the step is given the right numbers, and that its answer reaches
the schema, is only tested.
- Both ends of a range are among the numbers that were gathered for it, and none of those compares as
  smaller or larger. That the comparison goes by exact value is only tested.
- The numbers of entries and of rare keys in the evidence follow from each key's count.
- Where there's no tag, ruling or limit to decide, several objects with the same keys are records. If
  their keys differ and all look like data, they're dictionaries. If some key doesn't, and there's one
  object or there are few keys, they're records. The other cases under "How it decides", and which keys
  look like data, are only tested.
- In scoring a tag, a feature is never asked of more objects than there are tagged objects, values, or
  lists or dictionaries that aren't empty. With the others that a sure sign counts, they're still no more
  than the tagged objects. How many of them have the feature is only tested.

**These are only tested,** mostly on generated feeds with unions, dictionaries and low limits:
- Order and batching change no decision and none of the evidence.
- Tags are found as "Which tags it finds" says. Each one's features, score and verdict agree with a
  model that uses exact arithmetic.
- The evidence about keys, the choice of record or dictionary, and each range agree with a recount of
  the samples. A schema has no field or variant that no sample had.
- Rulings are obeyed or refused as "Rulings" says, in any order. Ranges change nothing else.
- The outline says what the schema says, a mismatch is where it says, and every character is escaped
  in the same way wherever it's printed.
- `check` and the exported JSON Schema accept the same documents, except that only the export takes
  1.0 for an integer.
- The parser refuses a repeated key, and `check` can parse every sample that `add` could.
- With 400 possible tags in 800 columns, nearly all of one shape each, inferring takes at most five
  times as long as adding. A survey with yes/no answers takes at most five times as long as one with
  booleans, which slow/wide.sh checks with 25,000 rows.

Indexes, sums and the order of a union's variants are checked at run time, so a count above 2^56 would
panic. That no other input makes a call panic or run forever is only tested.

## Ranges
Each position that had a number has a `range`, with the smallest and the largest number there. A
variant's fields have the ranges of that variant's own objects. A range is only evidence, so a number
outside it is still valid, and the exported JSON Schema leaves it out.

```stet
import local/shapes { Summary }

fn main() {
  var summary = Summary.new()
  summary.add(`[999, 2E3, 1.50, null]`)

  schema = summary.infer()
  Console.print(schema.describe(ranges: true))
  if schema.items?.range is some(range) { Console.print("The largest is {range.largest}.") }
}
```
```text
$: 1 list
  [*]: 1 null, 1 integer, 2 float (from 1.50 to 2E3)

The largest is 2E3.
```

Integers and floats share a range, and are compared by their exact values, however long they are. Each
end is text, written just as in its sample, so you can search your files for it. If they spell it in
several ways, you get the one that sorts first by its bytes: `1` and not `1.0`, and `-0` and not `0`.

## Rulings
If you know what the samples can't show, give a *ruling* that says what the objects at a path are. One
summary can be tried with any number of rulings.

```stet
import local/shapes { Ruling, Summary }

fn main() {
  var summary = Summary.new()
  summary.add(`{"total": 2, "17": {"n": 1}, "18": {"n": 5}}`)
  summary.add(`{"total": 1, "19": {"n": 2}}`)

  schema = summary.infer_with([Ruling { path: "$", decision: :dictionaries(["total"]) }])
  Console.print(schema.describe())
  schema.check(`{"20": {"n": 3}}`) catch e { Console.print("{e}") }
}
```
```text
$: 2 object
  # dictionary: the caller said so (4 keys, 5 entries, 3 rare)
  .total: 2 integer
  .*: 3 object
    # record: every object has the same keys (1 key, 3 entries, 0 rare)
    .n: 3 integer

$.total is missing
```

| Decision | What the objects are |
|-|-|
| `:records` | They're records, with no tag. |
| `:tagged_by("kind")` | They're variants of that tag, even if it predicts nothing or has one value. |
| `:dictionaries([])` | They're dictionaries, with no tag. |
| `:dictionaries(["total"])` | They're dictionaries with *fixed fields*, which are required and checked as a record's are. If the samples had no other key, no other is valid. |

A path is `$` and then steps as the outline writes them: `.name` or `["any name"]` for a record's field
or a fixed field, `[*]` for a list's items and `.*` for a dictionary's values. It's read against the
schema as the rulings above leave it. At a union it goes on into every variant that it can, unless a
step picks one, as in `$("scores").data`. A path can't end in that step.

A ruling applies separately at each position that it reaches. Other types there stay valid, nothing
above or beside it changes, and inference goes on below it. The evidence reads "the caller said so",
or "the caller said otherwise" for a field that would have been the tag.

If any ruling can't be obeyed, you get a `Refusal` with its `path` and the first `reason` that applies:

| Reason | When |
|-|-|
| `:malformed_path` | The path isn't written as above. |
| `:no_objects` | It reaches no objects. |
| `:conflict` | A different ruling reaches the same objects. The order and repetition of fixed fields don't matter. |
| `:over_limits` | There are over `max_keys` keys, and you ask for a record, a tag, a fixed field that looks like data, or any fixed field among over `max_keys` names. Or `tag_names` leaves out your tag. Or the tag is text in every object, but over `max_tag_values` or `max_tag_bytes`. |
| `:tag_not_text(name)` | The tag isn't text in every object, whatever its other values are. |
| `:field_never_seen(name)` | No object at one of the positions has the fixed field. |

## How it decides
Objects with over 1,000 distinct keys between them (`max_keys`) are dictionaries, even if they have a
tag or all have the same keys. So 100 variants with 11 fields each are a dictionary, unless you raise
the limit. For any other objects, a tag is looked for first.

A key *looks like data* if it starts with a digit, or has four digits, a / or an @ that isn't first.
Any other key is a *name*.

### Records and dictionaries
If there's no tag, the first row that applies decides. Empty objects aren't counted, and a key is
*rare* if only one object has it, or at most a quarter do.

| If | They're |
|-|-|
| There are several objects, all with the same keys | records |
| Every key looks like data | dictionaries |
| There's one object, or there are fewer than 8 keys | records |
| There are 8 objects or more, and most entries have a key that's seen only once | dictionaries |
| The values are of one type, and most entries have a rare key | dictionaries |
| The values are of one type, most keys are rare, and none is in three quarters of the objects | dictionaries |
| None of those applies | records |

### How a tag is scored
A *possible tag* is text in every object at its position, with at most 100 values of at most 200 bytes.
Each is tried against the *features* of the objects, at any depth: whether a key is present, and which
type a value has. It takes two objects that have a feature and two that lack it, however long their
lists are.

A field predicts a feature if it saves half of the bits that it takes to say which objects have it, and
it only saves bits where some of its values always or never have the feature. The field that saves the
most is the tag, if that's at least 4 bits after an allowance for chance. The allowance grows with each
feature that a field counts, so it counts only its strongest, as many as leave it the most bits. A
threshold that's met exactly counts as met.

A feature is counted among the objects that have a place for it. But if some values have it in all
their objects, 8 or more, and the others never do, or the other way round, it's a *sure sign*. All of
those others' objects then count, even the ones that stop short of that place. Inside lists, a long
list counts for no more than a short one, and an empty one counts for nothing.

One value may have records at a position, and another dictionaries. The dictionaries are asked whether
they have the records' names, but never about keys that look like data. The records may be dictionaries
that repeat their keys, so their values are compared with the dictionaries' too, unless they always
have a name that no dictionary does.

A name is *steady* if three quarters of one value's objects have it, out of 8 or more. If two values
each have a steady name in over a quarter of their objects, what it holds is compared apart, even in
dictionaries. The keys of many variants together look like a dictionary's, so objects with a possible
tag of their own, or below one, are taken to have their steady names as fields.

### Which tags it finds
Three or four samples of each variant are often enough. In random feeds with two variants, 20 samples
in all found the tag every time. From 20 samples of each of two variants, and similar numbers of each,
a tag is found in both of these cases, apart from the "Limits" below:
- One variant always has a record with a field that the other lacks. That record may be several levels
  down, below lists, ids or names that either variant holds in records or in dictionaries, and it may be
  a variant of a lower tag. The other may have a dictionary there. Against a dictionary, or keys that
  look like one's, the field's key has to be a name.
- Nine of ten items throughout one variant's lists differ from the other's, by a field or a type. The
  lists may have from 1 to 1,000 items, and only samples with items count toward the 20.

Those tags are still found among up to 120 unrelated optional objects. From 100 samples of each
variant, a sign beside the tag is found among 500.

Without a ruling, a field that's different in every object is never the tag. In random feeds, a field
that's unrelated to the shape became the tag less than 1 time in 16. That held among those optional
objects, where a few objects had most of the values, and where the field only predicted the lengths of
lists.

## Limits
- **Fields that come and go together make coincidences likelier,** since each counts as evidence. With
  under 8 samples, an unrelated field can then be the tag 1 time in 10. With 20 samples, and three
  optional objects of 30 such fields, it was the tag in 33 feeds of 400.
- **Repeated samples can make an id the tag.** Counts can't tell a recurring id from a finer tag, so
  the most bits win. Adding a small feed twice can be enough, and then every new id is refused. The
  evidence lists the fields that the id outdid. To rule it out, give a ruling, or name the fields that
  may be tags: `Summary.new(Limits { tag_names: Set<Text>.of(["type"]) })`.
- **One object without the tag removes it,** even a single `{}` among 1,000. So does one with something
  other than text there.
- **A rare variant needs a clear sign.** A field that's in nine of ten objects or items of one variant
  isn't enough if the other has a tenth as many samples, since the tag then saves under half of its
  bits. Lower `min_saved_percent` for such a feed.
- **Lists within lists can hide a tag, and so can dictionaries.** A summary doesn't say which outer
  list an inner one was in, or which dictionary a value was in, and the doubt goes against the tag.
  So a field that's only in nine of ten items can be missed, however many samples there are, if the
  outer lists or the dictionaries vary much in size. With 20 samples of each variant, it was always
  found with 1 to 3 inner lists in each, and almost never with 1 to 20 inner lists or dictionary
  entries. The lengths of the innermost lists don't matter.
- **A sign is missed unless two samples are sure to lack it.** If one variant always has `.a.b.c`, and
  the summary can only be sure that one of the other's samples has `.a.b`, `c` is no evidence. The tag
  then rests on `a` and `b`, and if those are weak signs, hundreds of unrelated features can hide it.
- **A sign has to be in nearly all of a dictionary's values,** unless it's below a steady name that
  both variants have. A dictionary's values are never compared id by id, so a field that's only below
  `"1"`, beside a `"2"` without it, doesn't tell those objects from a dictionary.
- **A dictionary is only asked about a name while it has at most `max_keys` names.** Past that many
  keys, it forgets those that look like data, so any number of ids like `17` or `u2027` keep the tag and
  its evidence. With over 1,000 like `ann` or `cus_NfFrU`, a tag is lost if its only sign is a name that
  the dictionary lacks, or is below one name among the others, unless you raise `max_keys`.
- **An id that looks like a name can be taken for a field.** That's so if it's steady, and the
  dictionaries, or objects between them and the tag, have a possible tag that's neither always the same
  nor always different. Whether that one predicts anything isn't asked. So if `ann` is in all of one
  shop's dictionaries as `"yes"` or `"no"`, and in no other's, `shop` is the tag. Without such a possible
  tag, having a steady name is no evidence, even if it's really a field.
- **Only a ruling gives a dictionary fixed fields.** Without one, `id` and `name` beside many changing
  keys become dictionary values, and aren't required. A variant is a record, so ids beside its tag
  become optional fields, and the next id is refused.
- **Half a surrogate pair is read as U+FFFD,** so `"\ud800"` and `"\ud801"` are the same key. Under the
  exported JSON Schema, another validator may refuse a sample that has one in a key or a tag.
- **Summaries can't be saved,** so they can only be merged within one process.

## Time and memory
A million ordinary events (84 MB) took 1.2 s and 37 MB. These things cost more:
- **Many possible tags take memory,** since objects are counted apart for each combination of their
  values. 200,000 rows with 20 of them (59 MB) took 3 s and 700 MB. Four can be many: a million events
  whose four had 3, 100, 100 and 90 values took 573 MB. For such a feed, find the tags in part of it,
  and then name them in `tag_names`.
- **They also take time,** since inferring reads a field once for each possible tag above it, unless
  it's in every object with one type or one shallow shape. A survey of 25,000 rows, with 400 yes/no
  answers and 400 numbers in each (210 MB), took 8 s and 3 GB, against 3 s with booleans for the
  answers. With some nulls in every column of numbers, it took four times as long. With a possible tag
  at each of 99 levels, 3,000 samples (4 MB) took 4 s.
- **Up to 100 samples, a field that's different in each is still a possible tag.** 100 documents with
  20 such fields and 20 dictionaries of 900 words (22 MB) took 143 s, and 101 took 1 s.
- **Past `max_keys` keys, up to that many names are still counted apart,** since a ruling may make any
  of them a fixed field. That costs little for a few names or plain values. But 200,000 samples with 900
  names beside their ids, each holding a record with three possible tags (28 MB), took 2 s and 170 MB.
  Inside one another, 11 MB of such dictionaries took 1.2 s and 250 MB. To count the names together, set
  `max_keys` below their number.
- **`check` takes time for every field of a record,** even those that the document lacks. With
  `max_keys` at a million, checking 100,000 four-field documents, each with one key of its own, took 35 s.
- **Ranges are always gathered,** at about 25 ns for a typical number. That adds about a tenth to the
  time for ordinary events, and about doubled it for lists of 384 full-length floats. It added 13% to
  the memory for rows with 20 possible tags and 5 numbers, and 45% for 900 names whose records each had
  a number.
- **The evidence can be far larger than the samples,** since it has the whole path of each feature, once
  for each field that predicts it. With a key of 100 KB above 10,000 predicted fields, 0.8 MB of samples
  took 1.9 GB. With 900 fields that predict equally well, 0.4 MB took over 10 s and 590 MB.
