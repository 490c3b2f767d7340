# shapes
A Stet package that learns a structural schema from example JSON documents. It decides which objects
are records, which are dictionaries, and which text field tells variants apart, and it returns the
evidence for each decision.

Add it with `stet add DIR local/shapes`, where DIR is this folder.

```stet
import local/shapes { Summary }

fn main() {
  var summary = Summary.new()
  for _ in 0..3 {
    summary.add(`{"kind": "circle", "radius": 1.5, "label": null}`)
    summary.add(`{"kind": "box", "sides": [2, 3]}`)
  }

  summary.add(`{"kind": "circle", "radius": 2}`)
  schema = summary.infer()
  Console.print(schema.describe())
  schema.check(`{"kind": "box"}`) catch e { Console.print("{e}") }
}
```
```text
$: 7 object
  # .kind is the tag: it predicts the shape best (6.7 bits: .radius present, .sides present)
  when .kind is "box": 3 objects
    .sides: 3 list
      [*]: 6 integer
  when .kind is "circle": 4 objects
    .label?: 3 null, 1 absent
    .radius: 1 integer, 3 float

$.sides is missing
```

demo/main.stet merges two batches and checks new events. To try your own samples, one on each line:

    stet build demo/lines.stet -o tmp/lines
    tmp/lines < samples.jsonl
    tmp/lines --ranges < samples.jsonl
    tmp/lines --json-schema < samples.jsonl

## Calls
| Call | What it does |
|-|-|
| `Summary.new(limits)` | Starts an empty summary. The `Limits` are optional. |
| `summary.add(sample)` | Counts one document. It fails if that isn't JSON, repeats a key, is too deep or is over 1 GiB. |
| `summary.merge(other)` | Adds another summary's samples. It fails if their limits differ. |
| `summary.infer(thresholds)` | Returns a `Schema`. The `Thresholds` are optional. |
| `summary.infer_with(rulings, thresholds)` | The same, but obeys your rulings, or fails with a `Refusal`. |
| `schema.check(document)` | Fails with a `Mismatch` that says where the document departs from the schema. |
| `schema.describe()` | Returns an outline with the evidence, as above. |
| `schema.describe(ranges: true)` | The same, with the smallest and the largest number at each position. |
| `schema.to_json_schema()` | Returns a JSON Schema (2020-12). |

A `Schema` is plain data (core/schema.stet). It has the `counts` of each type, the `range` of its
numbers, the `items` of its lists, and one of `record()`, `dictionary()` and `union()` for its objects.
A dictionary may also have `fixed_fields()`. The evidence is in `object.keys` and `object.tags`.
core/settings.stet has every limit and threshold.

The outline, paths and a mismatch's message are safe to print. Control characters, line separators
and marks that change the direction of text are escaped there, as in `$["a\u009b"]`. The names and
values in a `Schema`, a `Problem` and the exported JSON Schema have the real characters. A refusal's
message is safe too, but the path and the field in a `Refusal` are as you wrote them.

## Ranges
Each position that had a number has a `range`, with the smallest and the largest number there. A
variant's fields have the ranges of that variant's own objects.

```stet
import local/shapes { Summary }

fn main() {
  var summary = Summary.new()
  summary.add(`{"at": 1799251200000, "readings": [999, 2E3]}`)
  summary.add(`{"at": 1799251260000, "readings": [1.50, null, "9999"]}`)

  schema = summary.infer()
  Console.print(schema.describe(ranges: true))
  if schema.record()?.field("at")?.schema.range is some(range) {
    Console.print("{range.smallest} is the first, and {range.largest} the last")
  }
}
```
```text
$: 2 object
  # record: every object has the same keys (2 keys, 4 entries, 0 rare)
  .at: 2 integer (from 1799251200000 to 1799251260000)
  .readings: 2 list
    [*]: 1 null, 1 integer, 2 float, 1 text (from 1.50 to 2E3)

1799251200000 is the first, and 1799251260000 the last
```

Integers and floats share a range, and are compared by their exact values, however long they are. Each
end is text, written just as in its sample, so you can search your files for it. If they spell it in
several ways, such as `1` and `1.0`, you get the one that sorts first by its bytes.

A range is only evidence. A number outside it is still valid, and the exported JSON Schema leaves it
out.

## Rulings
If you know what the samples can't show, say what the objects at a path are. One summary can be tried
with any number of rulings.

```stet
import local/shapes { Ruling, Summary }

fn main() {
  var summary = Summary.new()
  summary.add(`{"total": 2, "17": {"n": 1}, "18": {"n": 5}}`)
  summary.add(`{"total": 1, "19": {"n": 2}}`)

  schema = summary.infer_with([Ruling { path: "$", decision: :dictionaries(["total"]) }])
  Console.print(schema.describe())
  schema.check(`{"20": {"n": 3}}`) catch e { Console.print("{e}") }
}
```
```text
$: 2 object
  # dictionary: the caller said so (4 keys, 5 entries, 3 rare)
  .total: 2 integer
  .*: 3 object
    # record: every object has the same keys (1 key, 3 entries, 0 rare)
    .n: 3 integer

$.total is missing
```

| Decision | The objects are |
|-|-|
| `:records` | Records, with no tag. |
| `:tagged_by("kind")` | Variants of that tag, even if it predicts nothing or has one value. |
| `:dictionaries([])` | Dictionaries, with no tag. |
| `:dictionaries(["total"])` | The same, with fixed fields, which are counted, required and checked as a record's are. Only the other keys' values are the dictionary's, and if there were none, no other key is valid. |

A path is `$` and then steps as the outline writes them: `.name` or `["any name"]` for a record's field
or a fixed field, `[*]` for a list's items and `.*` for a dictionary's values. It's read against the
schema as the rulings above leave it. At a union it goes on into every variant that it can, unless a
step picks one, as in `$("scores").data`. A path can't end in that step.

A ruling applies separately at each position that it reaches. Other types there stay valid, nothing
above or beside it changes, and inference goes on below it. The evidence reads "the caller said so",
or "the caller said otherwise" for a field that would have been the tag.

If any ruling can't be obeyed, you get a `Refusal` with its `path` and the first `reason` that applies:

| Reason | When |
|-|-|
| `:malformed_path` | The path isn't written as above. |
| `:no_objects` | It reaches no objects. |
| `:conflict` | A different ruling reaches the same objects. The order and repetition of fixed fields don't matter. |
| `:over_limits` | There are over `max_keys` keys, and you ask for a record, a tag, a fixed field that looks like data, or any fixed field among over `max_keys` names. Or `tag_names` leaves out your tag. Or the tag is text in every object, but over `max_tag_values` or `max_tag_bytes`. |
| `:tag_not_text(name)` | The tag isn't text in every object. |
| `:field_never_seen(name)` | No object at one of the positions has the fixed field. |

## How it decides
**Too many keys** settle it first. Objects with over 1,000 distinct keys between them (`max_keys`)
are dictionaries, even if they have a tag or all have the same keys.

**A tag** is looked for next. It has to be text in every object at its position, with at most 100
values of at most 200 bytes. Each such field is tried against the *features* that differ between the
objects, at any depth: whether a key is present, and which type a value has. A field predicts a
feature if it saves half of the bits that it takes to say which objects have it, and it only saves
bits where some of its values always or never have the feature. The field that saves the most is the
tag, if that's at least 4 bits after an allowance for chance. The allowance grows with each feature
that a field counts, so it counts only its strongest, as many as leave it the most bits. Three or
four samples of each variant are often enough.

A feature is counted among the objects that have a place for it. But if some values have it in all
their objects, 8 or more, and the others never do, or the other way round, it's a sure sign. All of
those others' objects then count, even the ones that stop short of that place.

One value may have records at a position, and another dictionaries. The dictionaries are asked whether
they have the records' names, but never which ids they have. The records may be dictionaries that
repeat their keys, so their values are compared with the dictionaries' too, unless they always have a
name that no dictionary does.

A name is *steady* if three quarters of one value's objects have it, out of 8 or more. If two values
each have a steady name in over a quarter of their objects, what it holds is compared apart, even in
dictionaries. The keys of many variants together look like a dictionary's, so objects with a possible
tag of their own, or below one, are taken to have their steady names as fields.

Inside lists, evidence is counted in tagged objects, and a long list counts for no more than a short
one. From 20 samples of each of two variants, a field that's in nine of ten items throughout one's
lists, and never in the other's, reveals the tag, however the lengths vary. An empty list is no
evidence of that, so only samples with items count toward the 20.

**Otherwise** the first row that applies decides. Empty objects aren't counted, and a key is *rare* if
only one object has it, or at most a quarter do.

| If | They're |
|-|-|
| There are several objects, all with the same keys | records |
| Every key looks like an id, a date or an address | dictionaries |
| There's one object, or there are fewer than 8 keys | records |
| There are 8 objects or more, and most entries have a key that's seen only once | dictionaries |
| The values are of one type, and most entries have a rare key | dictionaries |
| The values are of one type, most keys are rare, and none is in three quarters of the objects | dictionaries |
| None of those | records |

## Limits
- **One object without the tag removes it.** So does one with something other than text there. A
  single `{}` among 1,000 tagged objects leaves their position with no tag.
- **Lists within lists can hide a tag, and so can dictionaries.** A summary doesn't say which outer
  list an inner one was in, or which dictionary a value was in, and the doubt goes against the tag.
  So a field that's only in nine of ten items can be missed, however many samples there are, if the
  outer lists or the dictionaries vary much in size. In trials with 20 samples of each variant, it
  was always found with 1 to 3 inner lists in each, and almost never with 1 to 20 inner lists or
  dictionary entries. The lengths of the innermost lists don't matter.
- **A dictionary is only asked about a name while it has at most `max_keys` names.** Past
  `max_keys` keys, it forgets those that look like data, and goes on counting the others. A key looks
  like data if it starts with a digit, or has four digits, a / or an @ that isn't first. So any number
  of ids like `17` or `u2027` keep the tag. With over 1,000 like `ann` or `cus_NfFrU`, a tag is lost
  if its only sign is a name that the dictionary lacks, or is below one name among the others, unless
  you raise `max_keys`.
- **A sign has to be in nearly all of a dictionary's values,** unless it's below a steady name that
  both variants have. A dictionary's values are never compared id by id, so a field that's only below
  `"1"`, beside a `"2"` without it, doesn't tell those objects from a dictionary.
- **A feature takes two objects that lack it.** If one variant always has `.a.b.c`, and only one of the
  other's samples is sure to have `.a.b`, `c` is no evidence. The tag then rests on `a` and `b`, and if
  those are weak signs, hundreds of unrelated features can hide it.
- **An id that looks like a name can be taken for a field.** That's so if it's steady, and the
  dictionaries, or objects between them and the tag, have a possible tag: a field that's text in all of
  them, within the limits, and neither always the same nor always different. Whether that one predicts
  anything isn't asked. So if `ann` is in all of one shop's dictionaries as `"yes"` or `"no"`, and
  in no other's, `shop` is the tag. Without a possible tag, having a steady name is no evidence, even if
  it's really a field.
- **A rare variant needs a clear sign.** A field that's in nine of ten objects or items of one variant
  isn't enough if the other has a tenth as many samples, since the tag then saves under half of its
  bits. Lower `min_saved_percent` for such a feed.
- **Only what was seen is valid.** `check` refuses a field, a tag value or a type that no sample had,
  however rare it is in the feed. An integer is allowed where floats were seen.
- **Repeated samples can make an id the tag.** Counts can't tell a recurring id from a finer tag, so
  the most bits win. Adding a small feed twice can be enough, and then every new id is refused. The
  evidence lists the fields that the id outdid. To rule it out, name the fields that may be tags:
  `Summary.new(Limits { tag_names: Set<Text>.of(["type"]) })`. Or name the tag in a ruling.
- **`max_keys` outranks a tag at the same position.** 100 variants with 11 fields each are a
  dictionary, unless you raise it.
- **Only a ruling gives a dictionary fixed fields.** Without one, `id` and `name` beside many changing
  keys become dictionary values, and aren't required. A variant is a record, so ids beside its tag
  become optional fields, and the next id is refused.
- **Half a surrogate pair is read as U+FFFD,** so `{"\ud800": 1}` and `{"\ud801": 1}` have the same
  field. Under the exported JSON Schema, another validator may refuse a sample that has one in a key
  or a tag.
- **Summaries can't be saved,** so they can only be merged within one process.

## Size
A summary counts objects apart for each combination of values in the fields that may still be their
tag. With a few such fields it stays small: a million events (84 MB) took 1.2 s and 37 MB. With many,
it grows with the samples: 200,000 rows with 20 such fields (59 MB) took 3 s and 700 MB. For a feed
like that, find the tags in part of it, and then name them in `Limits.tag_names`.

Past `max_keys`, up to `max_keys` names still have their values counted apart, since a ruling may make
any of them a fixed field. That costs little for a few names or plain values. But 200,000 samples with
900 names beside their ids, each holding a record with three possible tags (28 MB), took 2 s and
170 MB, and 11 MB of such dictionaries inside one another took 1.2 s and 250 MB. To pool the names,
set `max_keys` below their number.

Ranges are always gathered, at about 25 ns for each number. That adds about a tenth to the time for
ordinary events, and up to two thirds for samples that are nearly all numbers. Each set of objects
that's counted apart keeps its own ends, which added 13% to the memory for rows with 20 possible tags
and 5 numbers, and 45% for 900 names whose records each had a number.

A field that's in every object, with one type or one shallow shape, is read once for all the possible
tags beside it. So a survey of 25,000 rows, with 400 yes/no answers and 400 numbers in each (210 MB),
took 8 s and 3 GB, against 3 s with booleans for the answers. Inferring looks at any other value once
for each possible tag above it. That survey took four times as long with some nulls in every column of
numbers. It's also slow if there's a possible tag at every level of deep samples: 3,000 samples of 99
such levels (4 MB) took 4 s.

The evidence has the whole path of each feature, once for each field that predicts it, so it can be
far larger than the samples. With a key of 100 KB above 10,000 predicted fields, 0.8 MB of samples
took 1.9 GB. With 900 fields that predict equally well, 0.4 MB took over 10 s and 590 MB.

## What's proved, and what's tested
The proofs say that a schema is true of its samples, whatever it decides. They don't say that it has
the right tag, tells records from dictionaries, or obeys your rulings. That's only tested, and so are
the outline, the export and what a mismatch says.

**Proved,** for any samples, limits, thresholds, rulings and batches, and for calls that return:
- Every sample is valid under its schema: `check` never finds a mismatch in one.
- At every depth, the schema's counts of each type, and of the objects in each record and variant,
  are the true counts in the samples. Every key in a record's objects is one of its fields or its
  tag, and every object in a union is one of its variants. A dictionary's fixed fields are counted as
  a record's are, and its values are just those of the other keys.
- A field's absences are the objects that lack its key, so it's required exactly when they all have
  it, and a null is never an absence. It's nullable exactly when some object has a null in it.
- Order and batching change none of those counts and absences, as long as the same decisions are
  made about records, dictionaries, tags and fixed fields. That the decisions stay the same is only
  tested.
- `check` accepts a document exactly when Stet's JSON parser takes it, it has every required field,
  and the schema allows each of its types, fields and tag values.
- A sample is refused exactly when that parser refuses it, and a merge exactly when the limits
  differ. Either leaves the summary as it was. Each sample that's accepted counts once.

The proofs about samples suppose that no object repeats a key. That the parser refuses one that does
is only tested, and so is that `check` can parse every sample that `add` could. core/truth.stet and
core/validity.stet define "true" and "valid", and proved.stet has the rules about several calls.

**Proved of one step only.** That each of these steps is given the right numbers, and that its answer
reaches the schema, is only tested.
- Both ends of a range are among the numbers that were gathered for it, in any batches, and none of
  those compares as smaller or larger. That the comparison goes by exact value is only tested.
- The numbers of entries and of rare keys in the evidence follow from each key's count.
- Where the table in "How it decides" applies, several objects with the same keys are records. If their
  keys differ and all look like data, they're dictionaries. If some key doesn't look like data, and
  there's one object or there are few keys, they're records. The table's other cases, and which keys
  look like data, are only tested.
- A feature is never asked of more objects than could hold it: no more than there are tagged objects,
  values, or lists or dictionaries that aren't empty. With the others that a sure sign counts, they're
  still no more than the tagged objects. How many of them have the feature is only tested.

**Only tested,** on generated feeds with unions, dictionaries and low limits:
- Order and batching change no decision and none of the evidence.
- Every ruling is obeyed wherever it reaches, and changes nothing above or beside it, or else the
  right refusal is given. Both agree with a model that regroups the samples themselves, in any order of
  the rulings and any order and batching of the samples.
- A schema has no field or variant that no sample had.
- Each position's range, or its lack of one, agrees with a recount of the samples in big integers, with
  or without rulings, and so does the spelling of its ends. Other numbers of the same types change
  neither the outline without ranges nor the export, and are valid.
- The evidence about keys, and the row of the table that applies, agree with a recount of the
  samples. Every row is reached.
- Each tag's features, score and verdict agree with a model that uses exact arithmetic. A threshold
  that's met exactly counts as met, a tie goes by name, and a field that's different in every object
  is never the tag without a ruling.
- `check` and the exported JSON Schema accept the same documents, apart from 1.0 as an integer, and
  a mismatch is where it says. Those tests change samples at any depth, and use a small validator of
  their own.
- In random feeds, a field that's unrelated to the shape became the tag less than 1 time in 16, and
  a real tag with two variants was found every time from 20 samples. Fields that come and go together
  each count as evidence, so with those and under 8 samples, a coincidence can be 1 time in 10.
- From 20 samples of each of two variants, a tag is found if one always has a record with a field that
  the other lacks, outside the "Limits" above. That record may be several levels down, below lists, ids
  or names that either variant holds in records or in dictionaries, and it may be a variant of a lower
  tag. The other may have a dictionary there, with up to `max_keys` names. Against a dictionary, or keys
  that look like one's, the field's key mustn't look like data. Forgetting the dictionary's ids changes
  none of that tag's evidence.
- From 20 samples of each variant, a tag is found if nine of ten items of one's lists differ from the
  other's by a field or a type, in lists of 1 to 1,000 items. A field that only predicts the lengths
  became the tag less than 1 time in 16.
- Those tags are still found among up to 120 unrelated optional objects, and from 100 samples of each
  variant, a sign beside the tag is found among 500. With such objects, coincidences stay below 1 in 16.
- Two objects have each feature that a field predicts, and two lack it, however long their lists
  are. Coincidences stay below 1 in 16 when a few objects hold most of the values.
- With 400 possible tags in 800 columns, nearly all of one shape each, inferring takes at most five
  times as long as adding. A survey takes at most five times as long as it does with booleans for its
  answers, which slow/wide.sh checks with 25,000 rows.
- Every character is escaped, or left alone, in the same way in the outline, paths and mismatches.
- The outline says what the schema says. It's read back, and each count, `?`, range, reason and
  verdict is held against the schema, as are the bits and the order of the features that it names.

**Checked at run time:** indexes, sums and the order of a union's variants. So a count above 2^56
would panic. That no other input makes a call panic or run forever is only tested.
