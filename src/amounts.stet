// Amounts of money, which may have any number of digits and decimals.
import big { Integer }
import system

// It's kept as it was written, such as -248.00 or 45.5.
pub type Amount = Text where is_amount(it)

pub fn is_amount(text: Str) -> Bool {
  (whole, fraction) = text.trim_prefix("-").cut('.')
  is_digits(whole) and (fraction is not some(digits) or is_digits(digits))
}

fn is_digits(text: Str) -> Bool {
  not text.is_empty() and text.bytes.all(byte => byte.is_digit())
}

// The exact result, with the most decimals that any of the amounts has.
pub fn net(added: [Amount], subtracted: [Amount]) -> Text {
  decimals = max(most_decimals(added), most_decimals(subtracted))
  written(total(added, decimals).sub(total(subtracted, decimals)), decimals)
}

fn decimals_in(amount: Str) -> Size { amount.cut('.').1?.size else 0 }

fn most_decimals(amounts: [Amount]) -> Size {
  amounts.map(amount => decimals_in(amount)).max() else 0
}

// In units of the last decimal place. Scaling is slow, so it's done once for each group.
fn total(amounts: [Amount], decimals: Size) -> Integer {
  var sum = Integer.from_int(0)
  for own_decimals, group in amounts.group_by(amount => decimals_in(amount)) {
    var units = Integer.from_int(0)
    for amount in group { units = units.add(without_point(amount)) }
    sum = sum.add(units.mul(Integer.from_int(10).pow(decimals - own_decimals)))
  }

  sum
}

fn without_point(amount: Amount) -> Integer {
  Integer.parse_decimal(amount.replace(".", ""), system.no_limit) else panic("it has only digits")
}

fn written(units: Integer, decimals: Size) -> Text {
  var digits = units.magnitude.decimal().pad_start(decimals + 1, '0')
  if decimals > 0 { digits.insert(digits.size - decimals, ".") }
  if units.negative { "-{digits}" } else { digits }
}
