// Reads one JSON sample from each line of standard input, and prints an outline of their schema.
// With --ranges, that has the range of the numbers at each position. With --json-schema, it prints
// a JSON Schema instead.
import cli
import io
import json
import shapes { Summary }

// Infers a schema from the JSON Lines on standard input.
data Options {
  json_schema: Bool,  // print a JSON Schema, and not an outline
  ranges: Bool,       // show the smallest and the largest numbers in the outline
}

Options is cli.Cli

data BadLine { number: Int, error: json.Error }

BadLine is Shown {
  fn text(self) -> Text { "line {@number}: {@error}" }
}

fn main() -> u8 {
  options = cli.read<Options>("lines") catch e { return cli.report(e) }
  var summary = Summary.new(), number = 0
  io.each_stdin_line(line => {
    number += 1
    if not line.trim().is_empty() {
      summary.add(line) catch error { fail BadLine { number, error } }
    }
  })

  schema = summary.infer()
  Console.print(
    if options.json_schema {
      json.pretty(schema.to_json_schema())
    } else {
      schema.describe(ranges: options.ranges).trim_end()
    }
  )
  0
}
