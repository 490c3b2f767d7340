// A plain validator for the keywords of JSON Schema 2020-12 that the package writes. It follows
// that standard, knows nothing of the package, and panics at any other keyword.

import json { Node }
import ./values { items_in, members_of }

// The standard calls 1.0 an integer. With `is_strict`, an integer also has to be written as one.
pub fn validates(schema: Node, value: Node, is_strict: Bool) -> Bool {
  if schema.as_bool() is some(answer) { return answer }
  members_of(schema).all(keyword => holds(keyword.name, schema, value, is_strict))
}

// A keyword about lists or objects holds for a value of any other type.
fn holds(keyword: Str, schema: Node, value: Node, is_strict: Bool) -> Bool {
  rule = schema.at(keyword)
  match keyword {
    "$schema" => rule.as_text() == "https://json-schema.org/draft/2020-12/schema"
    "not" => not validates(rule, value, is_strict)
    "const" => rule.equals(value)
    "anyOf" => items_in([rule]).any(each => validates(each, value, is_strict))
    "type" =>
      (items_in([rule]) + [rule]).any(name => has_type(value, name.as_text() else "", is_strict))
    "items" => items_in([value]).all(item => validates(rule, item, is_strict))
    "required" => value.as_object() is none or items_in([rule]).all(name => {
      value.get(name.as_text() else panic("a name is a string")) is not none
    })
    "properties" => members_of(value).all(member => {
      inner = rule.get(member.name) else return true
      validates(inner, member.value, is_strict)
    })
    "additionalProperties" => members_of(value).all(member => {
      schema.at("properties").get(member.name) is not none
        or validates(rule, member.value, is_strict)
    })
    else => panic("the validator doesn't know this keyword")
  }
}

fn has_type(value: Node, name: Str, is_strict: Bool) -> Bool {
  match value.value() {
    :null => name == "null"
    :bool(_) => name == "boolean"
    :number(written) => {
      is_integer = if is_strict {
        written.trim_prefix("-").bytes.all(c => c.is_digit())
      } else {
        value.as_float() is some(number) and number == number.floor()
      }

      name == "number" or (name == "integer" and is_integer)
    }
    :text(_) => name == "string"
    :list(_) => name == "array"
    :object(_) => name == "object"
    :missing | :raw => panic("only a document's own values are read")
  }
}
