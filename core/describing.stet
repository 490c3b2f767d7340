// Writes a schema as an outline for people, with the evidence for each decision after a #.

part of schema

// An outline names this many of the features that a field predicts. The schema itself has them all.
const features_shown = 3

type Outline { shows_ranges: Bool, text: Text = "" }

// With `ranges`, the line of each position that had a number ends in its smallest and its largest.
pub fn Schema.describe(self, ranges: Bool = false) -> Text {
  var outline = Outline { shows_ranges: ranges }
  outline.add_position(0, paths.root, self)
  take outline.text
}

fn Outline.add_line(edit self, depth: Int, line: Str) { @text.add("{"  ".repeat(depth)}{line}\n") }

fn Outline.add_position(edit self, depth: Int, label: Str, schema: Schema, absent: Size = 0) {
  seen = Kind.all.filter(kind => schema.counts.count(kind) > 0)
  var parts = seen.map(kind => "{schema.counts.count(kind)} {kind.name}")
  if absent > 0 { parts.push("{absent} absent") }
  var line = "{label}: {if parts.is_empty() { "nothing" } else { parts.join(", ") }}"
  if @shows_ranges and schema.range is some(range) {
    line += " (from {range.smallest} to {range.largest})"
  }

  @add_line(depth, line)

  if schema.items is some(items) { @add_position(depth + 1, "[*]", items.value) }
  if schema.object is some(object) { @add_object(depth + 1, object.value) }
}

fn Outline.add_object(edit self, depth: Int, object: Object) {
  if object.keys is some(keys) { @add_line(depth, "# {describe_keys(keys)}") }
  for tag in object.tags { @add_line(depth, "# {describe_tag(tag)}") }

  match object.layout {
    :record(record) => @add_record(depth, record)
    :dictionary(values) => {
      if object.fixed is some(record) { @add_record(depth, record) }
      @add_position(depth, ".*", values)
    }
    :union(union) => for variant in union.variants {
      objects = variant.record.count.with_noun("object", "objects")
      @add_line(
        depth,
        "when {paths.key_step(union.tag)} is {paths.quote(variant.value)}: {objects}",
      )
      @add_record(depth + 1, variant.record)
    }
  }
}

fn Outline.add_record(edit self, depth: Int, record: Record) {
  for field in record.fields {
    label = "{paths.key_step(field.name)}{if field.is_required() { "" } else { "?" }}"
    @add_position(depth, label, field.schema, field.absent)
  }
}

fn describe_keys(keys: KeyEvidence) -> Text {
  decision =
    "{if keys.reason.is_dictionary { "dictionary" } else { "record" }}: {keys.reason.explanation}"
  counts = keys.counts else return decision
  entries = counts.entries.with_noun("entry", "entries")
  "{decision} ({counts.keys.with_noun("key", "keys")}, {entries}, {counts.rare_entries} rare)"
}

fn describe_tag(tag: TagEvidence) -> Text {
  role = if tag.verdict.is_the_tag() { "is the tag" } else { "isn't the tag" }
  decision = "{paths.key_step(tag.name)} {role}: {tag.verdict.explanation}"
  score = tag.score else return decision
  if score.predicted.is_empty() { return decision }

  strongest = score.predicted.sorted_by(feature => -feature.saved_bits())
  var names = strongest.first_items(features_shown).map(each => "{each.path} {each.question.name}")
  if strongest.size > features_shown { names.push("{strongest.size - features_shown} more") }
  "{decision} ({score.bits.to_fixed(1)} bits: {names.join(", ")})"
}
