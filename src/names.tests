// Which names of methods and of cases are the same, in each place where names are compared.
import server/scenarios { CommandResult }
import ./cases { Case }
import ./entries
import ./helpers { BlankGap, is_read, run_on, usual_rules, usual_tribunal }
import ./lines { Mistake }
import ./tribunal

fn rules_with(methods: [Str]) -> Text {
  usual_rules + methods.map(method => "\ndelivery by {method}: same day").join("")
}

// It arrives on the last day, if it's delivered on the day that it's sent.
fn timely_case(name: Str, method: Str = "email") -> Text {
  "case: {name}\ndecision sent by {method}: 2026-03-02\nappeal received: 2026-04-01\n"
}

test "a method is found whatever its capitals, and is shown as the rules have it" with scenarios {
  (listed, typed) = each(
    ("übergabe", "Übergabe"),
    ("Übergabe", "übergabe"),
    ("Übergabe", "Übergabe"),
    ("remise à personne", "REMISE À PERSONNE"),
  )
  printed = """
    Case A: IN TIME
      Mon 2026-03-02  Decision sent by {listed}
      Mon 2026-03-02  Counts as delivered on the day that it was sent
      Wed 2026-04-01  End of 30 days after delivery
      Wed 2026-04-01  Deadline
      Wed 2026-04-01  Appeal received on the last day
    """
  expect run_on(rules_with([listed]), timely_case("A", typed))
    == CommandResult { stdout: printed + "\n" }
}

test "rules that give a method in two spellings are refused" with scenarios {
  expect run_on(rules_with(["Übergabe", "übergabe"]), timely_case("A")) == CommandResult {
    exit_code: 2,
    stderr: "in-time: rules:9: \"delivery by übergabe\" is given twice\n",
  }
}

test "cases whose names differ in a Turkish capital are both refused" with scenarios {
  (first, second) = each(("IŞIK", "Işık"), ("İPEK", "ipek"))
  expect run_on(usual_rules, timely_case(first) + timely_case(second)) == CommandResult {
    exit_code: 1,
    stderr: "in-time: cases:1: another case has the same name, so case \"{first}\" has no verdict\n"
      + "in-time: cases:4: another case has the same name, so case \"{second}\" has no verdict\n",
  }
}

test "other accents make a name different" with scenarios {
  ran = run_on(usual_rules, timely_case("Müller") + timely_case("Muller"))
  expect ran.stdout.count(": IN TIME\n") == 2 and ran.exit_code == 0
}

// Tries the two names in each place where names are compared.
fn expect_sameness(first: Str, second: Str, is_same: Bool) {
  both = entries.split(timely_case(first) + timely_case(second))
  expect both.map(entry => entry.is_name_shared) == [is_same, is_same]

  expect is_read(() => read_with([first, second], timely_case("A"))) == not is_same
  expect is_read(() => read_with([first], timely_case("A", second))) == is_same
  outcome = "review outcome sent by {second}: 2026-03-20"
  expect is_read(() => read_with([first], timely_case("A") + outcome)) == is_same
}

fn read_with(methods: [Str], events: Str) -> Case {
  cases.parse(entries.split(events)[0], tribunal.parse(rules_with(methods), []).methods)
}

// Each row is one letter, however it's spelled. No two rows are, and no two make a third.
table Letter | small: Str | capital: Str | other_small: Str  | other_capital: Str {
  i          | "i"        | "I"          | "ı"               | "İ"
  underdot_i | "ị"        | "Ị"          | "i\u{307}\u{323}" | "İ\u{323}"
  acute_i    | "í"        | "Í"          | "ı\u{301}"        | "İ\u{301}"
  u          | "u"        | "U"          | "u"               | "U"
  umlaut_u   | "ü"        | "Ü"          | "u\u{308}"        | "U\u{308}"
  z          | "z"        | "Z"          | "z"               | "Z"
  dotted_z   | "ż"        | "Ż"          | "z\u{307}"        | "Z\u{307}"
  sharp_s    | "ß"        | "SS"         | "ss"              | "ẞ"
  sigma      | "σ"        | "Σ"          | "ς"               | "Σ"
  zhe        | "ж"        | "Ж"          | "ж"               | "Ж"
}

type Spelling = Int where 0 <= it < 4
type Letters = List<(Letter, Spelling, Spelling)> where 1 <= it.size <= 3

fn Letter.spelled(self, spelling: Spelling) -> Str {
  [@small, @capital, @other_small, @other_capital][spelling]
}

test "two names are the same just when they have the same letters" (name: Letters, last: Letter?) {
  var retyped = name
  if last is some(letter) { retyped[name.size - 1].0 = letter }
  expect_sameness(
    name.map(((letter, spelling, _)) => letter.spelled(spelling)).join(""),
    retyped.map(((letter, _, spelling)) => letter.spelled(spelling)).join(""),
    is_same: retyped == name,
  )
}

test "every letter that has a capital is the same name with it and without" {
  for code in 0..0x20000 {
    char = Char.of(u32(code)) else continue
    name = "x{char}"
    for retyped in [unicode.upper(name), unicode.lower(name), "X{unicode.title_char(char)}"] {
      if retyped[1..] != name[1..] { expect_sameness(name, retyped, is_same: true) }
    }
  }
}

test "cases with the same name are both refused" {
  entry = entries.split(timely_case("TC/1") + timely_case("TC/1"))[each(0, 1)]
  expect cases.parse(entry, usual_tribunal().methods) fails Mistake {
    message: "another case has the same name",
    ..,
  }
}

test "an appeal isn't called late while it has another version under its name" with scenarios {
  retyped = each("tc/1 Café", "TC/1  Café", "TC/1 Café\u{a0}", "TC/1 Cafe\u{301}")
  late = timely_case("TC/1 Café").replace("04-01", "04-02")
  timely = timely_case(retyped).replace("04-01", "04-02").replace("03-02", "03-10")
  ran = run_on(usual_rules, late + timely)
  expect ran.stdout == "" and ran.exit_code == 1
}

// Each word's spellings are the same name to a reader. No two words are.
table Word | plain: Str | capitals: Str | pasted: Str {
  docket   | "tc/1"     | "TC/1"        | "tc/\u{200b}1"
  longer   | "tc/12"    | "TC/12"       | "\u{feff}tc/12"
  number   | "2"        | "2"           | "2\u{200e}"
  accented | "café"     | "CAFÉ"        | "cafe\u{301}"
  bare     | "cafe"     | "Cafe"        | "ca\u{ad}fe"
}

type Typing = plain | capitals | pasted
type Words = List<Word> where 1 <= it.size <= 2

fn typed(name: Words, typing: Typing, gap: BlankGap) -> Text {
  name
    .map(
      word => gap.text + match typing {
        :plain => word.plain
        :capitals => word.capitals
        :pasted => word.pasted
      }
    )
    .join("")
}

test "a name is shared just when it has another's words, however they're typed" (
  headings: List<(Words, Typing, BlankGap)>,
) {
  if headings.is_empty() { return }
  text = headings.map(((name, typing, gap)) => "case:{typed(name, typing, gap)}").join("\n")
  expect entries.split(text).map(entry => entry.is_name_shared)
    == headings.map(heading => headings.count(other => other.0 == heading.0) > 1)
}
