// Reads the weights, prices and times that the family writes, and writes money.
import unicode
import ./kitchen { Cents, Days, Grams }

type Kilograms = Decimal(3)
type Money = Decimal(2)

// Reads "300 g" or "1.5 kg".
pub fn read_grams(text: Str) -> Grams? {
  if text.strip_suffix("kg") is some(number) {
    kilograms = try Kilograms.read(unicode.trim(number))
    return Grams.of(kilograms.units)
  }

  Grams.of(try unicode.trim(try text.strip_suffix("g")).to_int())
}

// Reads "2.40".
pub fn read_price(text: Str) -> Cents? {
  price = try Money.read(text)
  Cents.of(price.units)
}

// Reads "30 min".
pub fn read_minutes(text: Str) -> Size? {
  Size.of(try unicode.trim(try text.strip_suffix("min")).to_int())
}

// Reads "2 days" or "1 day".
pub fn read_days(text: Str) -> Days? {
  number = try (text.strip_suffix("days") else text.strip_suffix("day"))
  Days.of(try unicode.trim(number).to_int())
}

pub fn add_money(edit out: Text, cents: Int) {
  require cents >= 0

  out.add_int(cents / 100)
  out.push('.')
  out.add_padded(cents % 100, 2)
}

pub fn money(cents: Int) -> Text {
  var text = ""
  add_money(edit text, cents)
  text
}

expect read_grams("300 g") == 300 and read_grams("300g") == 300 and read_grams("1.5 kg") == 1500
expect read_grams("1000 kg") == 1_000_000
expect read_grams(each("300", "g", "0.5 g", "1.0005 kg", "-1 g", "1000001 g", "5 mg")) is none
expect read_price("2.4") == 240 and read_price("0") == 0
expect read_price(each("", "2.405", "-1", "$2", "2,40", "1000000.01")) is none
expect read_minutes("30 min") == 30 and read_minutes(each("30", "-1 min", "1 h")) is none
expect read_days("0 days") == 0 and read_days("1 day") == 1 and read_days("365days") == 365
expect read_days(each("2", "days", "-1 days", "366 days", "1.5 days", "2 weeks", "2 dayss")) is none
expect money(5) == "0.05" and money(123_450) == "1234.50"

test "money is written as a Decimal is" (cents: Size) {
  expect money(cents) == Money.units(cents).text()
}
