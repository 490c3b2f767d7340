// Times the package on wide, flat rows with hundreds of possible tags. Each time is only compared
// with another on the same machine. An argument gives the number of rows in the surveys.
import random
import shapes { Schema, Summary }
import ./ensuring { Wrong, ensure }

data Run { schema: Schema, adding: Duration, inferring: Duration }

fn Run.total(self) -> Duration { @adding + @inferring }

fn run(rows: [Text]) -> Run {
  start = Clock.monotonic()
  var summary = Summary.new()
  for row in rows { summary.add(row) }
  added = Clock.monotonic()
  schema = summary.infer()
  Run { schema, adding: added - start, inferring: Clock.monotonic() - added }
}

// The machine may be busy, so a slow run gets one more try.
fn run_in_time(rows: [Text], is_in_time: fn(Run) -> Bool, what: Str) -> Schema {
  var last = run(rows)
  if not is_in_time(last) { last = run(rows) }
  ensure(is_in_time(last), "{what}: adding took {last.adding}, and inferring {last.inferring}")
  take last.schema
}

// The rows take turns to have each of the `endings`.
fn survey(rows: Size, answers: [Str], endings: [Str]) -> List<Text> {
  var rng = random.new(1)
  List.filled_by(rows, n => {
    columns =
      List.filled_by(400, at => "\"q{at}\":{answers[rng.below(2)]},\"n{at}\":{rng.below(10)}")
    "\{{columns.join(",")}{endings[n % endings.size]}}"
  })
}

fn surveys(rows: Size) {
  limit = run(survey(rows, ["true", "false"], [""])).total() * 5
  answers: List<Str> = [`"yes"`, `"no"`]

  plain = run_in_time(survey(rows, answers, [""]), each => each.total() <= limit, "over {limit}")
  ensure(plain.record()?.fields.count(field => field.is_required()) == 800, "all are required")
  ensure(plain.describe().count("it predicts too little\n") == 400, "no answer is the tag")

  forms = survey(rows, answers, [`,"form":"long","extra":1`, `,"form":"short"`])
  tagged = run_in_time(forms, each => each.total() <= limit, "over {limit}, with a tag")
  union = tagged.union() else fail Wrong { what: "there's a tag" }
  ensure(union.tag == "form", "the form is the tag")
  ensure(union.variant("long")?.field("extra")?.is_required() == true, "long forms have more")
  ensure(union.variant("short") is some(short) and short.field("extra") is none, "short ones don't")
}

// A column takes each row's value from one of these lists. A # is a digit, and a % the row's
// number.
const tag_columns: List<List<Text>> = [[`"yes"`, `"no"`], [`"#"`], [`"a#"`, `"b#"`, `"c#"`]]

const even_columns: List<List<Text>> = [
  ["null"],
  ["true", "false"],
  ["#", "#.5"],
  [`"same"`],
  [`"row %"`],
  ["[]", "[#]", "[#,#]"],
  [`{"low":#,"high":[#]}`],
]

// An empty text leaves the column out.
const odd_columns: List<List<Text>> = [["#", ""], ["#", "#", "null"], ["true", `"#"`, "#", ""]]

// Half of the columns are possible tags, one in fifty is odd, and the rest are of one even kind.
fn table(even: [Text], seed: u64) -> List<Text> {
  var rng = random.new(seed)
  columns = List.filled_by(800, at => copy match at % 50 {
    0 => odd_columns[rng.below(odd_columns.size)][..]
    1..=25 => tag_columns[rng.below(tag_columns.size)][..]
    else => even
  })

  (open, close) = [("", ""), ("[", "]"), (`{"row":`, "}")][rng.below(3)]
  List.filled_by(1000, row => {
    var members = List<Text>()
    for at, column in columns {
      value = column[rng.below(column.size)].replace("%", "{row}").replace("#", "{rng.below(10)}")
      if not value.is_empty() { members.push("\"c{at}\":{value}") }
    }

    "{open}\{{members.join(",")}}{close}"
  })
}

// Adding looks at each value once, so it's the measure of what's in step with the input.
fn tables() {
  for at, even in even_columns {
    _ = run_in_time(table(even, u64(at)), each => each.inferring <= each.adding * 5, "with {even}")
  }
}

fn main() {
  tables()
  rows = Env.args().first()?.to_int() else 3000
  surveys(rows)
}
