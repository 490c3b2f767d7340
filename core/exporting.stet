// Writes a schema as JSON Schema, for other tools.

part of schema

const dialect = "https://json-schema.org/draft/2020-12/schema"

// Returns a JSON Schema on one line, without the evidence. It accepts the same documents as
// `check`, except that JSON Schema also takes 1.0 for an integer.
pub fn Schema.to_json_schema(self) -> Text {
  var out = json.Encoder.new()
  out.open_object()
  out.add_name("$schema")
  out.add_text(dialect)
  @write_keywords(edit out)
  out.close_object()
  out.finish()
}

fn Schema.write(self, edit out: json.Encoder) {
  out.open_object()
  @write_keywords(edit out)
  out.close_object()
}

fn Schema.write_keywords(self, edit out: json.Encoder) {
  if @counts.total() == 0 {
    out.add_name("not")
    out.add_bool(true)
    return
  }

  // In JSON Schema, "number" includes the integers.
  kinds = Kind.all.filter(
    kind => @counts.count(kind) > 0 and not (kind == :integer and @counts.floats > 0)
  )
  out.add_name("type")
  if kinds is [only] {
    out.add_text(type_name(only))
  } else {
    write_texts(edit out, kinds.map(type_name))
  }

  if @counts.lists > 0 {
    out.add_name("items")
    if @items is some(items) { items.write(edit out) } else { out.add_bool(false) }
  }

  object = @object else return
  match object.layout {
    :record(record) => record.write_keywords(edit out)
    :dictionary(values) => {
      if object.fixed is some(record) { record.write_fields(edit out) }
      out.add_name("additionalProperties")
      values.write(edit out)
    }
    :union(union) => union.write_keywords(edit out)
  }
}

// This can't be "oneOf". A variant's keywords say nothing about a value that isn't an object, so a
// null at the same position would match them all.
fn Union.write_keywords(self, edit out: json.Encoder) {
  out.add_name("anyOf")
  out.open_list()
  for variant in @variants {
    out.open_object()
    variant.record.write_keywords(edit out, (@tag[..], variant.value[..]))
    out.close_object()
  }

  out.close_list()
}

// `tag` is the name and the value of the tag, if the record is a variant.
fn Record.write_keywords(self, edit out: json.Encoder, tag: (Str, Str)? = none) {
  @write_fields(edit out, tag)
  out.add_name("additionalProperties")
  out.add_bool(false)
}

fn Record.write_fields(self, edit out: json.Encoder, tag: (Str, Str)? = none) {
  var required = List<Str>()
  out.add_name("properties")
  out.open_object()
  if tag is some((name, value)) {
    required.push(name)
    out.add_name(name)
    out.open_object()
    out.add_name("const")
    out.add_text(value)
    out.close_object()
  }

  for field in @fields {
    if field.is_required() { required.push(field.name) }
    out.add_name(field.name)
    field.schema.write(edit out)
  }

  out.close_object()
  out.add_name("required")
  write_texts(edit out, required)
}

fn write_texts(edit out: json.Encoder, texts: [Str]) {
  out.open_list()
  for text in texts { out.add_text(text) }
  out.close_list()
}

table type_name(kind: Kind) -> Str {
  :null    => "null"
  :boolean => "boolean"
  :integer => "integer"
  :float   => "number"
  :text    => "string"
  :list    => "array"
  :object  => "object"
}
