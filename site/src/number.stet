// Reads a number as a person or a spreadsheet writes it, without rounding it.
import big { Integer }

// These are far past any measurement, and stop a cell such as 1e999999999 from filling the memory.
const most_digits = 400
const largest_exponent = 400

const currency_signs: List<Text> = ["$", "€", "£", "¥", "₹"]

pub type DecimalMark = point | comma

// The number is `digits` times ten to the power of `exponent`, so 1.50 mm has 150, -2 and "mm".
pub data Number { digits: Integer, exponent: Int, unit: Text }

// Reads a cell such as "-1,204.5", "3e-7", "12 mm" or "$4".
pub fn read(cell: Str, mark: DecimalMark) -> Number? {
  plain = cell.replace("−", "-").replace("\u{a0}", " ").replace("\u{202f}", " ")
  (first_sign, unsigned) = split_sign(plain.trim())
  (currency, priced) = split_currency(unsigned)
  (sign, amount) = if currency.is_empty() or first_sign == "-" {
    (first_sign, priced)
  } else {
    split_sign(priced)
  }

  (figures, after_figures) = split_figures(amount)
  (digits, places) = try read_figures(figures, mark)
  (exponent, suffix) = try split_exponent(after_figures)
  if not is_unit(suffix.trim()) { return none }
  Number {
    digits: try Integer.parse_decimal("{sign}{digits}", max_digits: most_digits),
    exponent: exponent - places,
    unit: "{currency}{suffix.trim()}",
  }
}

// The mark that these cells must have been written with, unless they could have either.
pub fn mark_of(cells: [Text]) -> DecimalMark? {
  var lead_of_point = 0
  for cell in cells {
    if not cell.has('.') and not cell.has(',') { continue }
    if read(cell, :point) is not none { lead_of_point += 1 }
    if read(cell, :comma) is not none { lead_of_point -= 1 }
  }

  if lead_of_point > 0 { :point } else if lead_of_point < 0 { :comma } else { none }
}

// Counts each number in the smallest decimal place that any of them has, so 1.5 and 0.25 become 150
// and 25. That's just another unit, in which they're all whole.
pub fn as_whole_numbers(numbers: [Number]) -> List<Integer> {
  claim result.size == numbers.size
  claim every i, number in numbers {
    result[i].value() == number.counted_in(smallest_place(numbers))
  }

  smallest = smallest_place(numbers)
  numbers.map(number => number.whole_in(smallest))
}

pub fn smallest_place(numbers: [Number]) -> Int {
  claim every number in numbers { result <= number.exponent }
  claim numbers.is_empty() or any number in numbers { result == number.exponent }

  numbers.map(number => number.exponent).min() else 0
}

// The number as a count of ten to the power of `place`, so 1.5 at place -2 is 150.
pub spec fn Number.counted_in(self, place: Int) -> Int {
  @digits.value() * big.power(10, @exponent - place)
}

fn Number.whole_in(self, place: Int) -> Integer {
  require place <= @exponent
  claim result.value() == @counted_in(place)

  @digits.mul(Integer.from_int(10).pow(@exponent - place))
}

// 5 and 5.0 are equal. Their units aren't compared.
pub fn Number.equals(self, other: Number) -> Bool {
  claim result == @is_same_as(other)

  place = min(@exponent, other.exponent)
  @whole_in(place).compare(other.whole_in(place)) == 0
}

// Two numbers have the same spelling just if they're equal, so 50 and 50.0 are both "5e1".
pub fn Number.spelling(self) -> Text {
  digits = @digits.decimal()
  last = digits.bytes.find_last_where(byte => byte != '0') else return "0"
  "{digits[..=last]}e{@exponent + digits.size - 1 - last}"
}

pub spec fn Number.is_same_as(self, other: Number) -> Bool {
  place = min(@exponent, other.exponent)
  @counted_in(place) == other.counted_in(place)
}

fn split_sign(text: Str) -> (Str, Str) {
  if text.strip_prefix("-") is some(rest) { return ("-", rest) }
  ("", text.strip_prefix("+") else text)
}

fn split_currency(text: Str) -> (Text, Str) {
  for sign in currency_signs {
    if text.strip_prefix(sign) is some(rest) { return (sign, rest.trim()) }
  }

  ("", text)
}

// The figures are the digits at the start, with the marks and spaces among them.
fn split_figures(text: Str) -> (Str, Str) {
  var end = 0
  while end < text.size
      and (text[end] is '0'..='9' | '.' | ',' or is_space_before_digit(text, end)) {
    end += 1
  }

  (text[..end], text[end..])
}

fn is_space_before_digit(text: Str, at: Int) -> Bool {
  text[at] == ' ' and at + 1 < text.size and text[at + 1].is_digit()
}

// Gives the bare digits, and how many of them come after the decimal mark.
fn read_figures(figures: Str, mark: DecimalMark) -> (Text, Int)? {
  (decimal, thousands) = if mark == :point { (".", ",") } else { (",", ".") }
  (whole, after_mark) = figures.cut_text(decimal)
  fraction = after_mark else ""
  digits = (try ungrouped(whole.replace(thousands, " "))) + fraction
  if digits.is_empty() or not digits.bytes.all(byte => byte.is_digit()) { return none }
  (digits, fraction.size)
}

// Joins "1 200 000", or India's "12 00 000". Other groups, as in "1 5", aren't thousands.
fn ungrouped(whole: Str) -> Text? {
  groups = whole.split(' ').list()
  if groups.size <= 1 { return whole }
  first = groups[0]
  is_grouped = 1 <= first.size <= 3
    and not first.starts_with("0")
    and groups[1..].all(group => group.size is 2 | 3)
    and groups[groups.size - 1].size == 3
  if is_grouped { whole.replace(" ", "") } else { none }
}

// Takes "e-7" off the start of the text. It's none if the exponent is too large.
fn split_exponent(text: Str) -> (Int, Str)? {
  if not text.starts_with("e") and not text.starts_with("E") { return (0, text) }
  (sign, rest) = split_sign(text[1..])
  length = rest.bytes.find_where(byte => not byte.is_digit()) else rest.size
  if length == 0 { return (0, text) }
  size = try rest[..length].to_int()
  if size > largest_exponent { return none }
  (if sign == "-" { -size } else { size }, rest[length..])
}

// This turns away the rest of a date or a time, and the second part of "5 ft 3 in".
fn is_unit(text: Str) -> Bool {
  first = text.bytes.first() else return true
  (first is 'a'..='z' | 'A'..='Z' | '%' | '"' | '\'' | 128..=255 or is_rate(text))
    and text.words().all(word => not word[0].is_digit())
}

// Such as "/min", and not the rest of 1/2 or of 9/Mar/2026.
fn is_rate(text: Str) -> Bool {
  per = text.strip_prefix("/") else return false
  per.bytes.first() is some('a'..='z' | 'A'..='Z') and not per.has('/')
}
