// Learns the schema of a shop's event feed from two days of samples, and then checks new events.
import shapes { Summary }

const monday: List<Str> = [
  `{"id": "e1", "type": "order", "items": {"sku-1001": 2, "sku-2040": 1}, "coupon": null}`,
  `{"id": "e2", "type": "refund", "order": "e1", "amount": 12.5}`,
  `{"id": "e3", "type": "order", "items": {"sku-3377": 1}}`,
  `{"id": "e4", "type": "refund", "order": "e3", "amount": 8}`,
]

const tuesday: List<Str> = [
  `{"id": "e5", "type": "order", "items": {"sku-1001": 1, "sku-5120": 4}, "coupon": "SPRING"}`,
  `{"id": "e6", "type": "order", "items": {"sku-7008": 3}}`,
  `{"id": "e7", "type": "refund", "order": "e5", "amount": 3.25}`,
]

const wednesday: List<Str> = [
  `{"id": "e8", "type": "order", "items": {"sku-9999": 1}}`,
  `{"id": "e9", "type": "order", "items": {"sku-9999": "one"}}`,
  `{"id": "e10", "type": "refund", "order": "e8"}`,
  `{"id": "e11", "type": "gift"}`,
]

fn summarize(samples: [Str]) -> Summary {
  var summary = Summary.new()
  for sample in samples { summary.add(sample) }
  summary
}

fn main() {
  var summary = summarize(monday)
  summary.merge(summarize(tuesday))
  schema = summary.infer()
  Console.print(schema.describe())

  for event in wednesday {
    schema.check(event) catch e {
      Console.print("invalid: {e}")
      continue
    }

    Console.print("valid")
  }
}
