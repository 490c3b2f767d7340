# Notes

## Open questions about the spec
- Is a key like `ann`, which one value's dictionaries nearly always have, an id or a field? Which id a
  dictionary has is no evidence, but a field that one variant always has must reveal the tag, even if
  only a lower tag shows that it's a field. I take it for a field just where there may be such a tag.
  README.md's "Limits" has the rule.

## Rules that must always hold
1. Every sample that I added is valid under the schema, whatever my rulings are.
2. A field is required exactly when every object at its position, or in its variant, has it.
3. A null is never counted as absent, nor an absent field as null.
4. However I order my rulings or my samples, split the samples into batches or merge the batches, I
   get the same schema and the same evidence, or the same refusal.
5. The counts and the evidence are true of my samples, whatever my rulings are.
6. A sample or a merge that's refused leaves my summary as it was.
7. A field that's different in every object is never the tag, and one that has nothing to do with the
   shape seldom is, even if a few objects hold most of the values. Only my ruling can make it so.
8. The outline says what the schema says.
9. Every ruling is obeyed wherever it reaches, or inferring is refused. None is silently ignored.
10. A ruling changes nothing above or beside the objects that it reaches, not even a tag's score.
11. Both ends of a range are numbers that my samples have at that position, and no number there lies
    outside them.
12. Ranges change no decision, and nothing about which documents are valid.

## Other rules
- A tag is text in every object at its position.
- A field, a tag value or a type that no sample had is invalid.
- Counts can't tell a recurring id from a finer tag, so the field with the most bits wins.
- `max_keys` outranks a tag at the same position.
- Only a ruling gives a dictionary fixed fields, and a variant is a record.
- Dictionaries that vary in size may hide a tag whose only sign is a field in most of their values.
- "20 samples of each variant" means similar numbers of each. With 200 of one and 20 of the other, a
  field in nine of ten of the commoner one's items isn't enough.
- If several rulings could be refused, I get the first reason in README.md's table, then the path that
  sorts first, then the field that does. A ruling whose path leads through the objects of a refused
  one isn't judged there, and is never said to reach no objects.
- A ruled tag that isn't text in every object is refused for that, even if it also has too many values
  or too long a one. A tag that `tag_names` leaves out is always refused for the limit.
- Past `max_keys` keys, each name's values are still counted apart, and may cost what README.md says.
- In a ruling's path, `.name` is ASCII letters, digits and `_`, and doesn't start with a digit. No
  space is allowed outside a string. Two steps in a row that pick a variant reach no objects.
- Half a surrogate pair is read as U+FFFD, since feeds that cut text short are common.
- Summaries can't be saved.
- Documents are JSON. A sample may have 100 levels, or up to 1,000 with `max_depth`.
- A number is an integer if it's written with no fraction or exponent, however long it is. Where
  floats were seen, integers are valid too. Where only integers were, 1.0 isn't, though the exported
  JSON Schema accepts it.
- A position has a range exactly when it had a number. Numbers are compared by their exact values,
  however long their digits or their exponents are, so `-0` equals `0`.
- Of several spellings of a range's end, I get the one that sorts first by its bytes, at both ends:
  `1` and not `1.0`, and `-0` and not `0`.
- With no samples, nothing is valid. Where only empty lists were seen, only an empty list is.
- A position has at most one tag, with one variant for each value, even if two have the same shape.
- If two fields predict equally well, the tag is the one whose name sorts first.
- A threshold that's met exactly counts as met. Bits are rounded, so two amounts are equal if they
  differ by less than about one part in 10^11 of the bits that they were worked out from.
- A field's bits are those of its strongest features, as many as leave it the most, and at least one.
  The evidence still lists every feature that it predicts.
- A feature that only one object has, or only one lacks, is no evidence for a tag.
- Inside lists and dictionaries, evidence is counted in tagged objects and not in values. Each item
  of a list of n counts as 1/n of that list, an empty list counts for nothing, and any doubt that's
  left goes against the tag. A sure sign is the exception, since it counts all the tagged objects of
  the values that it's asked of. It takes `min_changing_objects` objects.
- If one value of a field has records at a position, and another has dictionaries, a field of the
  records is a feature unless its key looks like data. Dictionaries aren't asked about those fields
  if over `max_keys` of their keys look like names. Any number may look like data.
- Two values' records are compared by key, even beside a third's dictionaries. Below such a key, unless
  it's a steady name, records' values aren't also compared with dictionaries'.
- A steady name is only compared apart in dictionaries if no value's dictionaries there have over
  `max_keys` names. It's then left out of their other values. `rare_key_percent` sets the quarter, and
  `min_changing_objects` the 8 objects, which don't include empty ones.
- Integers and floats are one type in deciding about tags and dictionaries.
- A key looks like data if it starts with a digit, or has four digits, a / or an @ that isn't first.
- In the outline, in paths and in a mismatch's message, a key or a tag's value is a JSON string in
  which U+007F to U+009F, U+061C, U+200E, U+200F, U+2028 to U+202E and U+2066 to U+2069 are also
  escaped, as `\u` and four lower-case hex digits. A schema and its export keep the real characters.
- Fields, variants and the evidence about tags are sorted by their bytes. Building a `Union` by hand
  panics if its variants aren't, or if it repeats one.
- A summary holds the samples' keys, and the values of fields that may be tags. A schema holds the
  names of fields and the values of the chosen tags. Both hold the ends of each range in full.
