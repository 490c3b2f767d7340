// Scores are logarithms, and so are rounded. These feeds meet a threshold, or tie, exactly.

import shapes { Thresholds }
import ./helpers { summary_of }

fn copies(counted: [(Size, Str)]) -> List<Text> {
  counted.flat_map(((count, sample)) => List.filled(count, copy sample))
}

// Returns the features that the first text field predicts.
fn predicted(samples: [Text], thresholds: Thresholds) -> List<Text> {
  object = summary_of(samples).infer(thresholds).object else panic("the samples are objects")
  score = object.tags[0].score else panic("the field has several values")
  score.predicted.map(feature => "{feature.path} {feature.question.name}")
}

test "a feature is predicted if exactly half of its bits are saved" {
  // There are 36 ways to say which have x, and 6 with the tag.
  samples =
    copies([(1, `{"t":"a","x":1}`), (1, `{"t":"b","x":1}`), (3, `{"t":"c"}`), (4, `{"t":"d"}`)])
  expect predicted(samples, Thresholds {}) == [".x present"]
  expect predicted(samples, Thresholds { min_saved_percent: 51 }).is_empty()
}

test "a feature isn't predicted if exactly nothing is saved" {
  // There are 6 ways with the tag and without it in the first, 20 in the next and 70 in the last.
  (having, lacking, other) = each((2, 1, 1), (3, 2, 1), (4, 3, 1))
  samples = copies([(having, `{"t":"a","x":1}`), (lacking, `{"t":"a"}`), (other, `{"t":"b"}`)])
  expect predicted(samples, Thresholds { min_saved_percent: 0 }).is_empty()
}

test "a field that saves exactly min_tag_bits is the tag" {
  // The tag cuts the ways by 3, 10 or 35 times, and there are that many fields to try, or half as
  // many.
  (size, rivals, bits) = each((2, 3, 0), (3, 10, 0), (3, 5, 1), (4, 35, 0))
  samples = List.filled_by(2 * size, n => {
    ids = List.filled_by(rivals - 1, at => "\"id{at}\":\"{n}\"").join(",")
    "\{{ids},{if n < size { `"t":"a","x":1` } else { `"t":"b"` }}}"
  })

  summary = summary_of(samples)
  expect summary.infer(Thresholds { min_tag_bits: bits }).union()?.tag == "t"
  expect summary.infer(Thresholds { min_tag_bits: bits + 1 }).union() is none
}

test "a tie goes by name, though the same bits are added up in another order" {
  // Each field predicts three features, whose sizes are the same but whose names sort differently.
  (first, second) = each(("t", "u"), ("u", "t"))
  size = each(4..12)
  samples = List.filled_by(size * size, n => {
    (row, column) = (n / size, n % size)
    var sample = "\{\"{first}\":\"{row}\",\"{second}\":\"{column}\""
    for at in 1..=3 {
      if row < at { sample += ",\"a{at}\":1" }
      if column < 4 - at { sample += ",\"b{at}\":1" }
    }

    sample + "}"
  })

  expect summary_of(samples).infer().union()?.tag == "t"
}
