# Notes

## Open questions about the spec
- Should a field in nine of ten values of a dictionary reveal a tag, however the dictionaries vary in
  size? The ticket only asks that of lists, so there it can still be missed. The alternative is to
  weigh each value once for every object above it, since any of them may turn out to be a dictionary.
- Does "from 20 samples of each" cover 200 of one variant and 20 of the other? I took it to mean
  similar numbers. If the only sign is a field in nine of ten of the commoner one's items, it then
  saves under half of the bits, as it does outside lists. The alternative is a lower
  `min_saved_percent` by default, which would change other feeds' tags.

## Rules that must always hold
1. Every sample that I added is valid under the schema.
2. A field is required exactly when every object at its position, or in its variant, has it.
3. A null is never counted as absent, nor an absent field as null.
4. However I order my samples, split them into batches or merge the batches, I get the same schema
   and the same evidence.
5. The counts and the evidence are true of my samples.
6. A sample or a merge that's refused leaves my summary as it was.
7. A field that's different in every object is never the tag, and one that has nothing to do with the
   shape seldom is, even if a few objects hold most of the values.
8. The outline says what the schema says.

## Other rules
- A tag is text in every object at its position.
- A field, a tag value or a type that no sample had is invalid.
- Counts can't tell a recurring id from a finer tag, so the field with the most bits wins.
- `max_keys` outranks a tag at the same position.
- An object is a record or a dictionary, never both, and a variant is a record.
- Half a surrogate pair is read as U+FFFD, since feeds that cut text short are common.
- Summaries can't be saved.
- Documents are JSON. A sample may have 100 levels, or up to 1,000 with `max_depth`.
- A number is an integer if it's written with no fraction or exponent, however long it is. Where
  floats were seen, integers are valid too. Where only integers were, 1.0 isn't, though the exported
  JSON Schema accepts it.
- With no samples, nothing is valid. Where only empty lists were seen, only an empty list is.
- A position has at most one tag, with one variant for each value, even if two have the same shape.
- If two fields predict equally well, the tag is the one whose name sorts first.
- A threshold that's met exactly counts as met. Bits are rounded, so two amounts are equal if they
  differ by less than about one part in 10^11 of the bits that they were worked out from.
- A feature that only one object has, or only one lacks, is no evidence for a tag.
- Inside lists and dictionaries, evidence is counted in tagged objects and not in values. Each item
  of a list of n counts as 1/n of that list, an empty list counts for nothing, and any doubt that's
  left goes against the tag.
- If one value of a field has records at a position, and another has dictionaries, a field of the
  records is a feature unless its key looks like data. Dictionaries are left out of that comparison
  if over `max_keys` of their keys look like names. Any number may look like data.
- Integers and floats are one type in deciding about tags and dictionaries.
- A key looks like data if it starts with a digit, or has four digits, a / or an @ that isn't first.
- In the outline, in paths and in a mismatch's message, a key or a tag's value is a JSON string in
  which U+007F to U+009F, U+061C, U+200E, U+200F, U+2028 to U+202E and U+2066 to U+2069 are also
  escaped, as `\u` and four lower-case hex digits. A schema and its export keep the real characters.
- Fields, variants and the evidence about tags are sorted by their bytes. Building a `Union` by hand
  panics if its variants aren't, or if it repeats one.
- A summary holds the samples' keys, and the values of fields that may be tags. A schema holds the
  names of fields and the values of the chosen tags.
