# Notes

## Open questions about the spec
- Must a tag be in every object? I took it that it must, so one object without the field, or with
  something other than text in it, leaves that position with no tag.
- Is a document valid if it has a field, a tag value or a type that no sample had? I took it that it
  isn't, so that checking a document shows where a feed has drifted.
- Is an id that recurs a tag, if it does predict the shape? With a hundred devices or fewer that each
  always send the same fields, the device's id can be chosen. Counts can't tell it from a type, so the
  evidence lists the fields that it outdid, and `tag_names` can rule it out. Adding a small feed
  twice is enough: with 40 events, `id` then outdoes `type`. The alternative is to prefer the field
  with fewer values, which would pass over a finer tag that's real.
- Should `max_keys` outrank a tag? It does, so 100 variants with 11 fields each are a dictionary
  unless the limit is raised. And a tag that only tells a record from a dictionary is lost once that
  dictionary passes the limit. The alternative is to count keys for each variant, in more memory.
- Can an object be part record and part dictionary? I took it that it can't. So `id` and `name`
  beside many changing keys become dictionary values, and aren't required. And a variant is always a
  record, so ids beside its tag become optional fields, and the next id is refused. The alternative
  is a record with a schema for its other keys.
- Is it better to miss a tag than to choose one by chance? I took it that it is, so inside lists any
  doubt goes against the tag. One is missed if its only sign is a field in 90% of one variant's
  items, in lists of about ten. The alternative is to count for each object what its lists hold, in
  more time and memory.
- Should a sample with half a surrogate pair be refused? It's read as U+FFFD, so `{"\ud800": 1}` and
  `{"\ud801": 1}` have the same field. `check` accepts both, but a validator that keeps such keys
  apart would refuse them under the exported JSON Schema.
- Do summaries have to be merged across processes? I took it that they don't, so they can't be saved.

## Rules that must always hold
1. Every sample that I added is valid under the schema.
2. A field is required exactly when every object at its position, or in its variant, has it.
3. A null is never counted as absent, nor an absent field as null.
4. However I order my samples, split them into batches or merge the batches, I get the same schema
   and the same evidence.
5. The counts in the evidence are the true counts of my samples.
6. A sample or a merge that's refused leaves my summary as it was.
7. A field that's different in every object is never the tag, and one that has nothing to do with the
   shape seldom is.

## Other rules
- Documents are JSON. A sample may have 100 levels, or up to 1,000 with `max_depth`.
- A number is an integer if it's written with no fraction or exponent, however long it is. Where
  floats were seen, integers are valid too. Where only integers were, 1.0 isn't, though the exported
  JSON Schema accepts it.
- With no samples, nothing is valid. Where only empty lists were seen, only an empty list is.
- A position has at most one tag, with one variant for each value, even if two have the same shape.
- If two fields predict equally well, the tag is the one whose name sorts first.
- A threshold that's met exactly counts as met. Bits are rounded, so two amounts are equal if they
  differ by less than about one part in 10^11 of the bits that they were worked out from.
- A feature that only one object has, or only one lacks, is no evidence for a tag.
- Inside lists and dictionaries, evidence is counted in tagged objects and not in values. A summary
  doesn't say which list a value was in, so any doubt goes against the tag. A feature that only some
  of a variant's items have takes more samples, and may never count if the lists vary much in length.
- If one value of a field has records at a position, and another has dictionaries, a field of the
  records is a feature unless its key looks like data. Dictionaries with over `max_keys` keys are
  left out of that comparison.
- Integers and floats are one type in deciding about tags and dictionaries.
- A key looks like data if it starts with a digit, or has four digits, a / or an @ that isn't first.
- Fields, variants and the evidence about tags are sorted by their bytes. Building a `Union` by hand
  panics if its variants aren't, or if it repeats one.
- A summary holds the samples' keys, and the values of fields that may be tags. A schema holds the
  names of fields and the values of the chosen tags.
