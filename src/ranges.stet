// Repairs' numbers as a clerk writes them, such as 1,4-6.
import ./refusals { refuse }

pub data Range { first: Int, last: Int } where 0 <= first <= last

pub fn parse(text: Str) -> List<Range> { text.split(',').map(part => parse_range(part)) }

fn parse_range(part: Str) -> Range {
  (start, end) = part.cut('-')
  (first, last) = (parse_number(start, part), parse_number(end else start, part))
  if first > last { refuse("the range {part} runs backwards") }
  Range { first, last }
}

fn parse_number(digits: Str, part: Str) -> Int {
  if digits.parse_digits(10) is some(value) and Int.of(value) is some(number) { return number }
  refuse("'{part}' isn't a repair's number, or a range of them such as 4-6")
}

pub spec fn covers(ranges: [Range], number: Int) -> Bool {
  any range in ranges { range.first <= number <= range.last }
}

// It goes through each number once, however many of the ranges overlap there.
pub fn numbers_in(ranges: [Range]) -> List<Int> {
  claim every number: Int { result.has(number) == covers(ranges, number) }

  sorted = ranges.sorted_by(range => range.first)
  var numbers = List<Int>(), next = 0
  for done, range in sorted {
    invariant every number: Int { numbers.has(number) == covers(sorted[..done], number) }
    invariant next == 0 or any earlier in 0..done { sorted[earlier].last + 1 == next }

    start = max(next, range.first)
    spec before = numbers

    // What it skips was part of an earlier range.
    prove every number in range.first..start { before.has(number) }
    for number in start..range.last + 1 {
      invariant every other: Int {
        numbers.has(other) == (before.has(other) or start <= other < number)
      }

      numbers.push(number)
    }

    next = max(next, range.last + 1)
  }

  numbers
}
