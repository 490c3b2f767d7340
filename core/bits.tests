// Takes shares such as "3/3 0/3", and returns the bits without the tag and with it.
fn costs(written: Str) -> Text {
  shares = written.split(' ').map(word => {
    (having, size) = word.cut('/')
    Share {
      having: having.to_int() else panic("not a number"),
      size: (size else "").to_int() else panic("not a number"),
    }
  })

  cost = cost_of(shares) else return "nothing to predict"
  "{cost.without_tag.to_fixed(2)} to {cost.with_tag.to_fixed(2)}"
}

// These were worked out from the binomials, such as 20 ways against 2 in the first row.
test costs {
  "3/3 0/3"         => "4.32 to 1.00"
  "4/5 0/5"         => "7.71 to 3.32"
  "2/2 0/2 1/2"     => "4.32 to 3.58"
  "9/10 1/10"       => "17.50 to 17.50"
  "1/1 0/1 1/1 0/1" => "2.58 to 2.58"
  "1/1 0/999"       => "nothing to predict"
  "0/1 999/999"     => "nothing to predict"
  "5/10"            => "nothing to predict"
}

test "doubt is settled against the tag" {
  doubtful = Share { size: 10, having: 2, in_doubt: 6 }
  (pure, having) = each(([0, 0], 2), ([0, 5], 5), ([5, 5], 8))
  others = pure.map(count => Share { size: 5, having: count })
  expect cost_of(others + [doubtful]) == cost_of(others + [Share { size: 10, having }])
}

test "a field with a new value in every object saves nothing" (flags: List<Bool>) {
  if cost_of(flags.map(has => Share { size: 1, having: Int(has) })) is some(cost) {
    expect cost.with_tag == cost.without_tag
  }
}

// `rounding` has to cover a sum of many of these.
fn is_close(bits: F64, exact: F64) -> Bool { (bits - exact).abs() <= rounding(exact) / 100.0 }

test "to_choose agrees with Pascal's triangle" {
  var row: List<F64> = [1.0]
  for n in 0..200 {
    for k, ways in row { expect is_close(to_choose(n, k), ways.log2()) }
    row = List.filled_by(n + 2, k => (row.get(k - 1) else 0.0) + (row.get(k) else 0.0))
  }
}

test "to_choose is accurate for the largest counts" {
  n = each(1000, 1_000_003, 1 << 32, 1 << 56)
  var exact = 0.0
  for k in 1..=100 {
    exact += (F64(n - k + 1) / F64(k)).log2()
    expect is_close(to_choose(n, k), exact) and is_close(to_choose(n, n - k), exact)
  }
}
