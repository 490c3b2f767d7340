// Reads lists of JSON values in the plainest way, for the models.

import json { Member, Node }

pub fn members_of(object: Node) -> List<Member> { object.as_object()?.list() else [] }

pub fn objects_in(values: [Node]) -> List<Node> {
  values.filter(value => value.value() is :object(_))
}

pub fn items_in(take values: List<Node>) -> List<Node> {
  values.flat_map(value => value.as_list()?.list() else [])
}

// Returns the values of all the keys.
pub fn entries_in(take objects: List<Node>) -> List<Node> {
  objects.flat_map(object => members_of(object).map(member => member.value))
}

pub fn keys_of(objects: [Node]) -> List<Text> {
  Set.of(objects.flat_map(object => members_of(object).map(member => copy member.name)))
    .keys()
    .sorted()
}

pub fn texts_at(key: Str, objects: [Node]) -> List<Text> {
  Set.of(objects.filter_map(each => each.at(key).as_text().map(text => copy text))).keys().sorted()
}

// Integers and floats are one type here.
pub fn type_of(value: Node) -> Text {
  match value.value() {
    :null => "null"
    :bool(_) => "boolean"
    :number(_) => "number"
    :text(_) => "text"
    :list(_) => "list"
    :object(_) => "object"
    :missing | :raw => panic("only a document's own values are read")
  }
}
