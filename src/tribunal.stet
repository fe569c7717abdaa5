// A tribunal's own counting rules, and the file that states them.
import ./closures { Closure, Closures }
import ./days { Weekday }
import ./lines { Line, Mistake }
import ./periods { DayOne, Period }

// A way of sending a notice, and when such a notice counts as delivered.
pub data Method {
  name: Text,
  allowance: Period?,    // none if it's delivered on the day that it's sent
  needs_open_day: Bool,  // whether a delivery on a closed day waits for the next open one
}

pub data Tribunal {
  time_to_appeal: Period,
  time_after_review: Period,
  day_one: DayOne,  // for those two periods
  methods: List<Method>,
  closures: Closures,
}

const method_prefix = "delivery by "
const other_keys: List<Text> = ["time to appeal", "time after review", "day one", "closed on"]

pub fn parse(text: Str, take listed: List<Closure>) -> Tribunal {
  rules = lines.split(text)
  methods = parse_methods(rules)
  if rules.first_where(line => not is_rule(line.key)) is some(line) {
    fail line.mistake("\"{line.key}\" isn't a rule")
  }

  if methods.is_empty() { fail missing("delivery by METHOD") }

  to_appeal = required(rules, "time to appeal")
  after_review = lines.find(rules, "time after review") else to_appeal
  Tribunal {
    time_to_appeal: periods.parse(to_appeal, to_appeal.value),
    time_after_review: periods.parse(after_review, after_review.value),
    day_one: parse_day_one(required(rules, "day one")),
    methods,
    closures: Closures { weekdays: parse_weekdays(required(rules, "closed on")), listed },
  }
}

fn is_rule(key: Text) -> Bool { key.starts_with(method_prefix) or other_keys.has(key) }

fn required(rules: [Line], key: Str) -> Line { lines.find(rules, key) else fail missing(key) }

fn missing(key: Str) -> Mistake { Mistake { line: none, message: "there's no \"{key}\" line" } }

fn parse_day_one(line: Line) -> DayOne {
  match lines.normalized(line.value) {
    "the day after delivery" => :day_after
    "the day of delivery" => :same_day
    else => fail line.mistake(`day one is "the day after delivery" or "the day of delivery"`)
  }
}

fn parse_weekdays(line: Line) -> List<Weekday> {
  if lines.normalized(line.value) == "none" { return [] }

  weekdays = line.value.split(',').map(name => {
    Weekday.from_name(lines.normalized(name))
      else fail line.mistake("\"{name.trim()}\" isn't a day of the week")
  })

  if Weekday.all.all(weekday => weekdays.has(weekday)) {
    fail line.mistake("the tribunal has to open on some day of the week")
  }

  weekdays
}

fn parse_methods(rules: [Line]) -> List<Method> {
  var methods = List<Method>()
  for line in rules {
    name = line.key.strip_prefix(method_prefix) else continue
    if methods.any(method => method.name == name) { fail line.repeated() }

    value = lines.normalized(line.value)
    length = value.trim_suffix(", or the next open day")
    methods.push(Method {
      name,
      allowance: if length is "same day" | "0 days" { none } else { periods.parse(line, length) },
      needs_open_day: length != value,
    })
  }

  methods
}
