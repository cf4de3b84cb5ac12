// Reads an RFC 3339 timestamp exactly. The library checks it, but can't hold every one: it stops at
// nanoseconds and at the year 9999 in UTC, and takes a leap second for the one after it.
import time

// The seconds since 1970, whether it's the leap second after that one, and the fraction's digits
// without the zeros at their end. Instants compare in the order of time.
pub type Instant = (Int, Bool, Text)

// The calendar repeats after an era.
const era_years = 400
const era_seconds = 146_097 * 86_400

pub fn parse(text: Str) -> Instant? {
  // The library also takes a space for the T, and offsets such as +02, which many clients don't.
  [.., sign, _, _, colon, _, last] = text.bytes else return none
  zone_size = if last is 'Z' | 'z' {
    1
  } else if sign is '+' | '-' and colon == ':' {
    6
  } else {
    return none
  }

  if text.has(' ') { return none }

  // The library is given the same date in the era that starts in 2000.
  year = try (try text.slice(0, 4)).parse_digits(10)
  eras = (year - 2000).floor_div(era_years)
  moved = time.Timestamp.parse("{year - eras * era_years}{text[4..]}") catch _ { return none }
  seconds = moved.to_parts().0 + eras * era_seconds

  (whole, fraction) = text[..text.size - zone_size].cut('.')
  is_leap = whole.ends_with(":60")
  (if is_leap { seconds - 1 } else { seconds }, is_leap, (fraction else "").trim_end_chars("0"))
}
