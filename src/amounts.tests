test net {
  ["2852"], ["3100.00", "-248.00"] => "0.00"
  ["0.125"], ["45.5", "45.5"]      => "-90.875"
  ["007"], []                      => "7"
  [], ["0.05"]                     => "-0.05"
  [], ["-0.05"]                    => "0.05"
  ["-0.0"], ["0"]                  => "0.0"
  ["-0"], []                       => "0"
  ["9223372036854775807", "1"], [] => "9223372036854775808"
}

test "a net is exact at any size" {
  (nines, zeros) = ("9".repeat(6000), "0".repeat(6000))
  expect net([nines, "1"], []) == "1{zeros}"
  expect net(["0.{zeros}1"], ["1{zeros}"]) == "-{nines}.{nines}9"
}

type Decimals = Int where 0 <= it <= 4

data Term { units: i32, decimals: Decimals }

fn plain_text(units: Int, decimals: Decimals) -> Text {
  (sign, one) = (if units < 0 { "-" } else { "" }, Int(10).pow(decimals))
  if decimals == 0 { return "{units}" }
  "{sign}{units.abs() / one}.{(units.abs() % one).zero_pad(decimals)}"
}

fn amounts_of(terms: [Term]) -> List<Amount> {
  terms.map(term => Amount(plain_text(term.units, term.decimals)))
}

fn plain_sum(terms: [Term], decimals: Decimals) -> Int {
  terms.sum(term => Int(term.units) * Int(10).pow(decimals - term.decimals))
}

test "a net agrees with plain integers" (added: List<Term>, subtracted: List<Term>) {
  decimals = (added + subtracted).map(term => term.decimals).max() else 0
  expected = plain_sum(added, decimals) - plain_sum(subtracted, decimals)
  expect net(amounts_of(added), amounts_of(subtracted)) == plain_text(expected, decimals)
}
