# Notes

## Rules that must always hold
1. Every sample that I added is valid under the schema, whatever my rulings are.
2. A field is required exactly when every object at its position, or in its variant, has it. A null is
   never counted as absent, nor an absent field as null.
3. However I order my rulings or my samples, split the samples into batches or merge the batches, I
   get the same schema and the same evidence, or the same refusal.
4. The counts and the evidence are true of my samples, whatever my rulings are. Both ends of a range
   are numbers that my samples have at that position, and no number there lies outside them.
5. A sample or a merge that's refused leaves my summary as it was.
6. A field that's different in every object is never the tag, and one that has nothing to do with the
   shape seldom is, even if a few objects hold most of the values. Only my ruling can make it so.
7. The outline says what the schema says.
8. Every ruling is obeyed wherever it reaches, or inferring is refused. None is silently ignored, and
   none changes anything above or beside the objects that it reaches, not even a tag's score.
9. Ranges change no decision, and nothing about which documents are valid.

## Other rules
### Documents and schemas
- A sample may have 100 levels, or up to 1,000 with `max_depth`.
- A number is an integer if it's written with no fraction or exponent, however long it is. Integers
  and floats are one type in deciding about tags and dictionaries.
- With no samples, nothing is valid. Where only empty lists were seen, only an empty list is.
- Fields, variants and the evidence about tags are sorted by their bytes. Building a `Union` by hand
  panics if its variants aren't, or if it repeats one.
- In the outline, in paths and in a mismatch's message, a key or a tag's value is a JSON string in
  which U+007F to U+009F, U+061C, U+200E, U+200F, U+2028 to U+202E and U+2066 to U+2069 are also
  escaped, as `\u` and four lower-case hex digits.
- A summary holds the samples' keys, and the values of fields that may be tags. A schema holds the
  names of fields and the values of the chosen tags. Both hold the ends of each range in full.

### Tags
- A position has at most one tag, with one variant for each value, even if two have the same shape. If
  two fields predict equally well, it's the one whose name sorts first.
- Bits are rounded, so in a tie or at a threshold, two amounts are equal if they differ by less than
  about one part in 10^11 of the bits that they were worked out from.
- A field's bits count at least one of the features that it predicts, and its evidence lists them all.
- Inside dictionaries, as inside lists, evidence is counted in tagged objects and not in values. Each
  item of a list of n counts as 1/n of that list, and any doubt that's left goes against the tag,
  unless the feature is a sure sign.
- Two values' records are compared by key, even beside a third's dictionaries. Below such a key, unless
  it's a steady name, records' values aren't also compared with dictionaries'.
- A steady name is only compared apart in dictionaries if no value's dictionaries there have over
  `max_keys` names. It's then left out of their other values.
- `min_changing_objects` sets the 8 objects that a sure sign or a steady name takes, and a steady
  name's don't include empty ones. `rare_key_percent` sets the quarter.

### Rulings
- In a path, `.name` is ASCII letters, digits and `_`, and doesn't start with a digit. No space is
  allowed outside a string. Two steps in a row that pick a variant reach no objects.
- If several rulings could be refused, I get the first reason in README.md's table, then the path that
  sorts first, then the field that does. A ruling whose path leads through the objects of a refused
  one isn't judged there, and is never said to reach no objects.
