// Points, held exactly. An average may be a fraction, and rounding one could make or break a tie.

// Points are counted in parts. Within a weekend, `one` of them make a point.
pub type Points = Int

// This is the least number that every count of races, from 1 to 12, divides.
pub const one = 27_720

pub fn whole(count: Int) -> Points { count * one }

// The average of some whole numbers of points.
pub fn average(counts: [Int]) -> Points {
  require 1 <= counts.size <= 12

  // Nothing is rounded away.
  claim result * counts.size == counts.sum() * one

  counts.sum() * (one / counts.size)
}

// Writes points as "7", or as a mixed number such as "2 1/3", where `parts` make a point.
pub fn show(points: Points, parts: Int = one) -> Text {
  (units, rest) = (points / parts, points % parts)
  if rest == 0 { return "{units}" }
  common = common_divisor(rest, parts)
  "{units} {rest / common}/{parts / common}"
}

fn common_divisor(a: Int, b: Int) -> Int {
  if b == 0 { a } else { common_divisor(b, a % b) }
}

expect show(whole(7)) == "7"
expect show(average([1, 2, 4])) == "2 1/3"
expect show(average([1, 2, 4]) * 3) == "7"
expect show(average([1, 2, 3, 4])) == "2 1/2"
expect show(average([2, 2, 2, 2, 2, 2, 2, 2, 2, 2, 3])) == "2 1/11"
expect show(28, parts: 26) == "1 1/13"

test "what's shown is the exact value, in its lowest terms" (total: u16) {
  for races in 1..=12 {
    (units, fraction) = show(Int(total) * one / races).cut(' ')
    (top, bottom) = (fraction else "0/1").cut('/')
    [whole_part, over, under] = [units, top, bottom else ""].filter_map(it => it.to_int()) else {
      panic("it isn't a mixed number")
    }

    expect (whole_part * under + over) * races == Int(total) * under and over < under
    for factor in 2..=12 { expect over % factor != 0 or under % factor != 0 }
  }
}
