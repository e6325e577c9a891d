import random
import tasks

test "a chain is 100 links" {
  expect chains(40, 12) == Fraction(4012) and chains(80) == Fraction(8000)
  expect "{chains(Int.max_value(), Int.max_value())}" == "931560575722332356507"
  expect "{chains(Int.min_value(), Int.min_value())}" == "-931560575722332356608"
}

test "the links of negative chains count away from zero" {
  expect chains(-40, 12) == Fraction(-4012) and chains(-40, -12) == Fraction(-4012)
  expect chains(0, -12) == Fraction(-12) and chains(40, -12) == Fraction(3988)
}

test "chains and links mean the same as numbers and in text" (ch: Int, lk: Int) {
  written = parse_length("{ch} ch {"{lk}".trim_prefix("-")} lk")
  if ch < 0 or lk >= 0 {
    expect chains(ch, lk) == written
  } else {
    // Text has no way to take links off.
    expect chains(ch, lk) == parse_length("{ch} ch").plus(Fraction(lk))
  }
}

test "lengths are read exactly" {
  expect parse_length("79.96 ch") == Fraction(7996)
  expect parse_length(" 40 chs  12.5 lks ") == Fraction(8025, 2)
  expect parse_length("40 chains 12 1/2 links") == Fraction(8025, 2)
  expect parse_length("1/3 ch") == Fraction(100, 3)
  expect parse_length(".1 lk") == Fraction(1, 10)
  expect parse_length("-1 ch 5 lk") == Fraction(-105)
  expect parse_length("-0 lk") == Fraction(0)
  expect parse_length("0.5{"0".repeat(6000)} lk") == Fraction(1, 2)
}

test "each spelling of a unit is read" {
  (chain, link) = (each("ch", "chs", "chain", "chains"), each("lk", "lks", "link", "links"))
  expect parse_length("2 {chain}") == Fraction(200) and parse_length("3 {link}") == Fraction(3)
  expect parse_length("2 {chain} 3 {link}") == Fraction(203)
}

type Number = whole(u16) | thousandths(u16, u16) | ratio(u16, u8) | mixed(u16, u8, u8)

fn Number.written_and_meant(self) -> (Text, Fraction) {
  match self {
    :whole(n) => ("{n}", Fraction(n))
    :thousandths(n, places) =>
      ("{n}.{(places % 1000).zero_pad(3)}", Fraction(Int(n) * 1000 + places % 1000, 1000))
    :ratio(top, below) => ("{top}/{Int(below) + 1}", Fraction(top, Int(below) + 1))
    :mixed(n, top, below) =>
      ("{n} {top}/{Int(below) + 1}", Fraction(n).plus(Fraction(top, Int(below) + 1)))
  }
}

test "chains and links add up, however each is written" (ch: Number, lk: Number) {
  (ch_text, in_chains) = ch.written_and_meant()
  (lk_text, in_links) = lk.written_and_meant()
  total = in_chains.times(Fraction(100)).plus(in_links)
  expect parse_length("{ch_text} ch {lk_text} lk") == total
  expect parse_length(" -{ch_text} ch {lk_text} lk") == Fraction(0).minus(total)
}

test "anything else is refused, and a unit is never guessed" {
  text = each(
    "",
    "-",
    "40",
    "ch",
    "lk",
    ". lk",
    "40 ch 12",
    "40 ch lk",
    "12 lk 40 ch",
    "1 ch 2 ch",
    "1 ch -5 lk",
    "--1 lk",
    "1/0 lk",
    "1/ lk",
    "1.5/2 lk",
    "1.2.3 lk",
    "1 2 lk",
    "1.5 1/2 lk",
    "1e3 lk",
    "40 m",
  )
  expect parse_length(text) fails NotALength(problem) and problem.text == text
}

test "feet are read exactly, at 66 to a chain" {
  expect parse_length("66 ft") == Fraction(100) and parse_length("5280 feet") == Fraction(8000)
  expect parse_length("1 foot") == Fraction(50, 33) and parse_length("-0.33 ft") == Fraction(-1, 2)
  expect parse_length("16 1/2 ft") == Fraction(25)
}

test "feet take each form of number that links do" (number: Number) {
  (text, feet) = number.written_and_meant()
  unit = each("ft", "foot", "feet")
  expect parse_length("{text} {unit}") == feet.times(Fraction(50, 33))
  expect parse_length(" -{text}  {unit} ") == feet.times(Fraction(-50, 33))
}

test "feet can't be mixed with chains or links, and are refused like any other length" {
  text = each(
    "1 ch 33 ft",
    "33 ft 2 lk",
    "5,280 ft",
    "ft",
    "33 ft 1 ch",
    "2 lk 33 ft",
    "1 ch ft",
    "1 ft 2 ft",
    "1/0 ft",
    "--1 ft",
    "33ft",
  )
  expect parse_length(text) fails NotALength(problem)
    and "{problem}" == "\"{text}\" isn't a length such as 40.12 ch or 40 ch 12 1/2 lk"
}

test "a refusal quotes the text, and shows what a length looks like" {
  expect parse_length("40 m") fails NotALength(problem)
    and "{problem}" == `"40 m" isn't a length such as 40.12 ch or 40 ch 12 1/2 lk`
}

test "a refusal replaces the text's control characters, and carries the exact text" {
  expect parse_length("40 x\rch") fails NotALength(problem)
    and problem.text == "40 x\rch"
    and "{problem}" == "\"40 x\u{fffd}ch\" isn't a length such as 40.12 ch or 40 ch 12 1/2 lk"
}

test "a length that needs more than 128 bits is reported" {
  expect parse_length("0.{"0".repeat(37)}1 lk") succeeds
  expect parse_length("0.{"0".repeat(38)}1 lk") fails Overflow {}
  expect parse_length("340282366920938463463374607431768211456 lk") fails Overflow {}
}

test "a length in feet overflows only if it doesn't fit in links" {
  // As a number of feet, this one's denominator has over 128 bits.
  expect parse_length("33/1{"0".repeat(40)} ft") == parse_length("1/2{"0".repeat(38)} lk")

  // As numbers of feet, these fit.
  expect parse_length("33{"0".repeat(37)} ft") fails Overflow {}
  expect parse_length("1/{"9".repeat(38)} ft") fails Overflow {}
}

fn random_digits(edit rng: random.Rng, count: Size) -> Text {
  var digits = ""
  for _ in 0..count { digits.add_int(1 + rng.below(9)) }
  digits
}

fn parse_in_time(text: Str) -> Fraction {
  tasks.isolated(limits: tasks.Limits { cpu: :total(3s) }, () => parse_length(text))
}

test "a very long decimal is refused without a long wait" {
  var rng = random.new(1)
  expect parse_in_time("0.{random_digits(edit rng, 200_000)} lk") fails Overflow {}
}

// Each capital letter stands for its own run of 100,000 digits.
fn with_long_numbers(form: Str) -> Text {
  var rng = random.new(1), text: Text = form
  for letter in ["A", "B", "C"] {
    text = text.replace(letter, random_digits(edit rng, 100_000))
  }

  text
}

test "a long number is quickly refused, wherever it is in a length" {
  number = each("A", "0.A", "A.B", "1/A", "A/B", "AB/C", "A/BC", "A B/C")
  (before, after) =
    each(("", " lk"), ("-", " ch"), ("1/3 ch ", " lk"), ("", " ch 0.5 lk"), ("", " ft"))
  expect parse_in_time(with_long_numbers("{before}{number}{after}")) fails Overflow {}
}

test "long numbers that cancel are quickly read" {
  (form, links) = each(("0/A lk", 0), ("A00/A lk", 100), ("-A/A ch 2 B0/B lk", -112))
  expect parse_in_time(with_long_numbers(form)) == Fraction(links)
}

test "lengths are written in chains and links" {
  expect format_length(Fraction(8025, 2)) == "40 ch 12 1/2 lk"
  expect format_length(Fraction(-8000)) == "-80 ch"
  expect format_length(Fraction(301, 3)) == "1 ch 1/3 lk"
  expect format_length(Fraction(0)) == "0 lk"
  expect format_number(Fraction(-8025, 2)) == "-4012 1/2"
}

test "what's written reads back" (links: Fraction) {
  expect parse_length(format_length(links)) == links
  expect parse_length("{format_number(links)} lk") == links
}

test "feet are written to the nearest hundredth, and a half goes away from zero" {
  expect format_feet(Fraction(8000)) == "5280.00 ft" and format_feet(Fraction(1)) == "0.66 ft"
  expect format_feet(Fraction(1, 4)) == "0.17 ft" and format_feet(Fraction(-1, 4)) == "-0.17 ft"
  expect format_feet(Fraction(-1, 200)) == "0.00 ft" and format_feet(Fraction(0)) == "0.00 ft"
  expect format_feet(parse_length("24051 3133163/6397400 lk")) == "15873.98 ft"
  expect format_feet(parse_length("-0.005 ft")) == "-0.01 ft"
  expect format_feet(parse_length("999.995 ft")) == "1000.00 ft"
  expect format_feet(parse_length("999.994{"9".repeat(30)} ft")) == "999.99 ft"
}

test "a length of any size can be written in feet" {
  expect format_feet(parse_length("1{"0".repeat(38)} lk")) == "66{"0".repeat(36)}.00 ft"
  largest = "340282366920938463463374607431768211455"
  expect format_feet(parse_length("-{largest} lk"))
    == "-224586362167819385885827240904967019560.30 ft"
  expect format_feet(parse_length("-1/{largest} lk")) == "0.00 ft"
}

test "what's written in feet has two decimals, and is within half a hundredth" (links: Fraction) {
  text = format_feet(links)
  (whole, some(places)) = text.trim_suffix(" ft").cut('.') else panic("{text} has no point")
  expect text.ends_with(" ft") and places.size == 2 and text != "-0.00 ft"

  // A link is 66 hundredths of a foot.
  written = Integer.parse_decimal("{whole}{places}") else panic("{text} isn't in digits")
  error = written.mul(links.bottom()).sub(links.top().mul_int(66))
  expect error.abs().mul_int(2).compare(links.bottom()) <= 0
}

test "no text makes the reader panic" (text: Str) {
  _ = parse_length(text) catch _ { return }
}
