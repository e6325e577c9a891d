// A name that's empty, or has white space at either end, is printed in quotes, and its control
// characters are replaced.

import corners { Cross, Problem, Reason, Survey }
import unicode
import corners/length { NotALength }
import ../helpers { at, tie }

test "a stray space shows in a refusal, and in the report" {
  var survey = Survey()
  survey.add_found("A", at(0, 0))
  survey.add_found("B", at(8000, 0))
  survey.add_lost("Q", :single(tie("B", 4000), tie("A ", 4000)))
  expect survey.restore() fails problem
    and "{problem}" == `corner Q: its control "A " is neither found nor lost`

  survey.add_found("A ", at(0, 0))
  expect survey.restore().report().contains("""
    1. Q, by single proportion
       Control  Corner  Status  Northing  Easting  Record distance
       From     B       found   8000      0        40 ch
       To       "A "    found   0         0        40 ch
    """)
}

// Every place where a name is printed: each refusal, and each title and row of the report.
fn texts_with(name: Str) -> List<Text> {
  reasons: List<Reason> = [
    :duplicate,
    :unknown_control(name),
    :repeated_control(name),
    :record_not_positive(name),
    :cycle([name, "other", name]),
    :before_its_control(name),
  ]

  var texts = reasons.map(reason => "{Problem { corner: name, reason }}")
  for role in 0..8 {
    var names: List<Text> = ["[N]", "[S]", "[E]", "[W]", "[from]", "[to]", "[double]", "[single]"]
    names[role] = name

    var survey = Survey()
    for index, position in [at(9, 0), at(-9, 0), at(0, 9), at(0, -9), at(1, 1), at(2, 2)] {
      survey.add_found(names[index], position)
    }

    [north, south, east, west, from, to] =
      names[..6].map(each => tie(each, 9)) else panic("there are six")
    survey.add_lost(names[6], :double(Cross { north, south, east, west }))
    survey.add_lost(names[7], :single(from, to))
    texts.push(survey.restore().report())
  }

  texts
}

// The name is printed as `shown`, wherever a plain name of that width would be.
fn expect_shown_as(name: Str, shown: Str) {
  plain = "@".repeat(unicode.display_width(shown))
  expect texts_with(name) == texts_with(plain).map(text => text.replace(plain, shown))
}

test "a name is quoted everywhere if it's empty or has white space at an end, and only then" {
  (before, after) = (each("", " ", "\u{a0}", "\u{3000}"), each("", " ", "  ", "\u{2003}"))
  middle = each("", "A", "1/4  cor", "é", `"A"`)
  name = "{before}{middle}{after}"
  is_plain = before == "" and after == "" and middle != ""
  expect_shown_as(name, if is_plain { name } else { "\"{name}\"" })
}

test "a tab or a line break at an end is quoted too, though it's replaced" {
  space = each("\t", "\n", "\r", "\u{b}", "\u{85}")
  (name, replaced) = each(("A{space}", "A\u{fffd}"), ("{space}A", "\u{fffd}A"))
  texts = texts_with(name)
  expect texts[0].starts_with("corner \"{replaced}\": ")
  expect texts[6..].all(report => report.contains(" \"{replaced}\""))
}

test "a refusal replaces a name's control characters, and carries the exact name" {
  (name, shown) = each(("B\r", "\"B\u{fffd}\""), ("B\u{1b}[2Jx", "B\u{fffd}[2Jx"))
  var survey = Survey()
  survey.add_found("A", at(0, 0))
  survey.add_found("B", at(8000, 0))
  survey.add_lost("M", :single(tie("A", 4000), tie(name, 4000)))
  expect survey.restore() fails problem
    and problem.reason == :unknown_control(name)
    and "{problem}" == "corner M: its control {shown} is neither found nor lost"
}

// These are Unicode's control characters, and its two other ways to end a line.
fn is_one_clean_line(text: Str) -> Bool {
  not text.char_list().any(c => Int(c) is 0..=0x1f | 0x7f..=0x9f | 0x2028 | 0x2029)
}

test "any refusal's text is one line, with no control character" (problem: Problem, text: Text) {
  expect is_one_clean_line("{problem}") and is_one_clean_line("{NotALength { text }}")
}

// The report leaves these invisible marks out, and doesn't replace them.
const marks: List<Text> = ["\u{61c}", "\u{200e}", "\u{200f}"]

test "refusals replace just the characters that the report replaces, of all that there are" {
  set_time_limit(120s)

  for block in 0..0x880 {
    characters = List
      .filled_by(0x200, low => Char.of(u32(block * 0x200 + low)))
      .filter_map(c => c.map(each => "{each}"))
    name = "<{characters.filter(c => not marks.has(c)).join("")}>"
    texts = texts_with(name)
    (_, some(rest)) = texts[6].cut_text("   North    ") else panic("the name is a north control")
    shown = rest.cut_text("  found").0.trim_end()
    expect is_one_clean_line(shown) and shown.char_count() == name.char_count()
    expect texts[..6] == texts_with("@")[..6].map(text => text.replace("@", shown))
    expect "{NotALength { text: name }}".starts_with("\"{shown}\" isn't a length")
  }
}

test "a refusal keeps a name's invisible marks" {
  name = "A{each(marks)}"
  expect texts_with(name)[0].starts_with("corner {name}: ")
}
