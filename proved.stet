// The rules that are about several calls. Nothing calls these functions, which are only here to be
// proved.

import ./core/proofs/counting { counting_nulls }
import ./core/proofs/order { agree, true_schemas_agree }
import ./core/queries { Query, count_in, count_in_all }
import ./core/truth { describes, members_in, record_describes }
import ./core/values { Seen, Value, have_unique_keys, value_in }
import ./shapes { Limits, Mismatch, Record, Ruling, Schema, Summary, Thresholds, summarizes }

spec fn values_of(samples: [Text]) -> List<Value> { samples.map(sample => value_in(sample)) }

pub fn summary_of(samples: [Text], limits: Limits) -> Summary {
  claim if succeeds and have_unique_keys(values_of(samples)) {
    summarizes(result, values_of(samples))
  }

  var summary = Summary.new(limits)
  for sample in samples { summary.add(sample) }

  summary
}

// Whatever the limits, thresholds and rulings are, `check` never finds a mismatch in a sample from
// either batch.
pub fn check_a_sample(
  first: [Text],
  second: [Text],
  sample: Str,
  limits: Limits,
  thresholds: Thresholds,
  rulings: [Ruling],
) {
  spec ours = Seen { values: values_of(first) }
  spec theirs = Seen { values: values_of(second) }
  spec all = Seen { values: ours.values + theirs.values }
  claim if (first.has(sample) or second.has(sample)) and have_unique_keys(all.values) {
    never fails Mismatch
  }

  var summary = summary_of(first, limits)
  summary.merge(summary_of(second, limits))
  (copy summary).infer(thresholds).check(sample)
  summary.infer_with(rulings, thresholds).check(sample)
}

// A summary of some samples is a summary of them in any other order too.
pub proof fn order_is_ignored(summary: Summary, samples: [Value], reordered: [Value]) {
  require summarizes(summary, samples), is_permutation(samples, reordered)
  claim summarizes(summary, reordered)

  // Every true count is a sum over the samples.
  prove every query: Query {
    count_in_all(samples, query) == count_in_all(reordered, query)
  } by {
    permutation_sum(samples, reordered, sample => count_in(sample, query))
  }
}

// However two summaries were built by `add` and `merge`, their schemas agree if their samples are
// the same.
pub fn infer_both(take a: Summary, take b: Summary, thresholds: Thresholds) -> (Schema, Schema) {
  claim every ours: Seen, theirs: Seen {
    if summarizes(old a, ours.values)
        and summarizes(old b, theirs.values)
        and is_permutation(theirs.values, ours.values) {
      agree(result.0, result.1)
    }
  } by {
    if summarizes(old a, ours.values)
        and summarizes(old b, theirs.values)
        and is_permutation(theirs.values, ours.values) {
      // Both summaries are of the same list, so both schemas are true of it.
      order_is_ignored(old b, theirs.values, ours.values)
      true_schemas_agree(result.0, result.1, ours.values)
    }
  }

  (a.infer(thresholds), b.infer(thresholds))
}

// `infer` is proved to return records that describe their objects. In any such record, a field is
// nullable exactly when some object has a null in it.
pub proof fn nullable_fields_have_nulls(record: Record, objects: [Value], tag: Text?) {
  require record_describes(record, objects, tag)
  claim every field in record.fields {
    field.is_nullable() == objects.any(object => object.has_null_in(field.name))
  } by {
    counting_nulls(objects, field.name)
  }
}
