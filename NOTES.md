# Notes

## Open questions about the spec
- Must a tag be in every object? I took it that it must, so one object without the field, or with
  something other than text in it, makes that position a record with optional fields.
- Is a document valid if it has a field, a tag value or a type that no sample had? I took it that it
  isn't, so that checking a document shows where a feed has drifted.

## Rules that must always hold
1. Every sample that I added is valid under the schema.
2. A field is required exactly when every object at its position, or in its variant, has it.
3. A null is never counted as absent, nor an absent field as null.
4. However I order my samples, split them into batches or merge the batches, I get the same schema
   and the same evidence.
5. The counts in the evidence are the true counts of my samples.
6. A sample or a merge that's refused leaves my summary as it was.
7. A field that has nothing to do with the shape, such as an id, isn't passed off as the tag.
