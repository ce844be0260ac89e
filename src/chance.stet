// Exact chances, and how they're read and printed.
import big { Nat }

// A timetable gives each chance in millionths, which is a percentage with four decimal places.
pub const certain = 1_000_000
pub type Weight = Int where 0 <= it <= certain

type Percent = Decimal(4)

// The chance of something that hangs on up to `depth` flights in a row. Each flight multiplies it
// by some millionths, so it's exactly `count` out of a million to the power `depth`.
pub data Chance { count: Nat, depth: Size }

// Reads a percentage such as "12.5%".
pub fn parse_weight(text: Str) -> Weight? {
  percent = try Percent.read(try text.strip_suffix("%"))
  Weight.of(percent.units)
}

// Returns the count that stands for certainty at this depth.
pub fn whole(depth: Size) -> Nat {
  claim result.value() == big.power(certain, depth)

  Nat.from_u64(certain).pow(depth)
}

pub fn Chance.of(weight: Weight) -> Chance { Chance { count: Nat.from_u64(u64(weight)), depth: 1 } }

// Returns a percentage with every digit. There's always a last one, since `whole` is a power of 10.
pub fn Chance.exact(self) -> Text {
  places = 6 * @depth
  digits = "{@count}00".pad_start(places + 1, '0')
  point = digits.size - places
  units = if @count.is_zero() { "0" } else { digits[..point] }
  last = digits.bytes.find_last_where(digit => digit != '0') else 0
  if last < point { "{units}%" } else { "{units}.{digits[point..=last]}%" }
}

// A chance in hundredths of a percent. Rounding mustn't make a promise, so it stops short of both
// ends.
type Rounded = almost_never | hundredths(Int) | almost_always

fn Chance.round(self) -> Rounded {
  // **No false promises.** Only what's impossible rounds to 0%, and only what's certain to 100%.
  claim (result == :hundredths(0)) == (@count.value() == 0)
  claim (result == :hundredths(10_000)) == (@count.value() == big.power(certain, @depth))

  all = whole(@depth)
  if @count.is_zero() { return :hundredths(0) }
  if @count.compare(all) == 0 { return :hundredths(10_000) }

  quotient = @count.to_integer().mul_int(10_000).div_rounded(all.to_integer(), :half_up)
  nearest = quotient?.to_int() else panic("a chance is at most one")
  match nearest {
    0 => :almost_never
    10_000 => :almost_always
    else => :hundredths(nearest)
  }
}

// Returns a percentage with two decimal places.
pub fn Chance.rounded(self) -> Text {
  // The text makes no false promise either.
  claim (result == "0.00%") == (@count.value() == 0)
  claim (result == "100.00%") == (@count.value() == big.power(certain, @depth))

  match @round() {
    :almost_never => "<0.01%"
    :hundredths(count) => "{count / 100}.{(count % 100).zero_pad(2)}%"
    :almost_always => ">99.99%"
  }
}
