// A survey station counts feet in hundreds, so the stake that reads 58+40 stands for 5,840.

pub type Station = Int where 0 <= it <= 9_999_999

pub fn write(station: Station) -> Text { "{station / 100}+{(station % 100).zero_pad(2)}" }

// Reads "58+40" or "Sta. 58 + 40". Neither "58" nor "58+4" is read, since each could be a slip for
// two stations that are far apart.
pub fn read(typed: Str) -> Station? {
  plain = typed.lower_ascii().replace(" ", "")
  number = plain.strip_prefix("sta.") else plain.strip_prefix("sta") else plain
  (hundreds, some(feet)) = number.cut('+') else return none
  if hundreds.size > 5 or feet.size != 2 { return none }
  Station.of((try hundreds.parse_digits(10)) * 100 + (try feet.parse_digits(10)))
}
