// A tribunal's own counting rules, and the file that states them.
import ./closures { Closure, Closures }
import ./days { Weekday }
import ./lines { Line, Mistake }
import ./names
import ./periods { DayOne, Period }

// A way of sending a notice, and when such a notice counts as delivered.
pub data Method {
  name: Text,
  allowance: Period?,    // none if it's delivered on the day that it's sent
  needs_open_day: Bool,  // whether a delivery on a closed day waits for the next open one
}

pub fn Method.is_named(self, name: Str) -> Bool {
  names.without_capitals(@name) == names.without_capitals(name)
}

pub data Tribunal {
  time_to_appeal: Period,
  time_after_review: Period,
  day_one: DayOne,               // for those two periods
  review_lapse: Period? = none,  // none if a review stays pending until it's ended
  methods: List<Method>,
  closures: Closures,
}

const method_prefix = "delivery by "

const other_keys: List<Text> = [
  "time to appeal",
  "time after review",
  "review lapses after",
  "day one",
  "closed on",
]

pub fn parse(text: Str, take listed: List<Closure>) -> Tribunal {
  claim if succeeds {
    result.closures.listed == old listed and result.is_stated_by(lines.split(text))
  }

  rules = lines.split(text)
  methods = parse_methods(rules)
  if rules.first_where(line => not is_rule(line.key)) is some(line) {
    fail line.mistake("\"{line.key}\" isn't a rule")
  }

  if methods.is_empty() { fail missing("delivery by METHOD") }

  to_appeal = required(rules, "time to appeal")
  after_review = lines.find(rules, "time after review") else to_appeal
  lapse = lines.find(rules, "review lapses after")
  Tribunal {
    time_to_appeal: periods.parse(to_appeal, to_appeal.value),
    time_after_review: periods.parse(after_review, after_review.value),
    day_one: parse_day_one(required(rules, "day one")),
    review_lapse: if lapse is some(line) { periods.parse(line, line.value) } else { none },
    methods,
    closures: Closures { weekdays: parse_weekdays(required(rules, "closed on")), listed },
  }
}

// Says that each line is a rule that the tribunal follows, and that none of its rules is a guess.
pub spec fn Tribunal.is_stated_by(self, rules: [Line]) -> Bool {
  (every line in rules { @follows(line) })
    and has_key(rules, "time to appeal")
    and has_key(rules, "day one")
    and has_key(rules, "closed on")
    and (has_key(rules, "time after review") or @time_after_review == @time_to_appeal)
    and (has_key(rules, "review lapses after") or @review_lapse is none)
    and are_stated_by(@methods, rules)
}

spec fn Tribunal.follows(self, line: Line) -> Bool {
  match line.key {
    "time to appeal" => @time_to_appeal.is_written_as(line.value)
    "time after review" => @time_after_review.is_written_as(line.value)
    "review lapses after" => @review_lapse is some(period) and period.is_written_as(line.value)
    "day one" => lines.normalized(line.value) == match @day_one {
      :day_after => "the day after delivery"
      :same_day => "the day of delivery"
    }
    "closed on" => are_named_by(@closures.weekdays, line.value)
    else => any method in @methods { method.is_stated_by(line) }
  }
}

spec fn has_key(rules: [Line], key: Str) -> Bool {
  any line in rules { line.key == key }
}

spec fn are_named_by(weekdays: [Weekday], value: Str) -> Bool {
  opaque
  if lines.normalized(value) == "none" { return weekdays.size == 0 }
  names = value.parts(',')
  weekdays.size == names.size
    and every at, name in names { lines.normalized(name) == weekdays[at].name }
}

spec fn are_stated_by(methods: [Method], rules: [Line]) -> Bool {
  methods.all_distinct(method => names.without_capitals(method.name)) and every method in methods {
    any line in rules { method.is_stated_by(line) }
  }
}

spec fn Method.is_stated_by(self, line: Line) -> Bool {
  opaque
  value = lines.normalized(line.value)
  length = value.trim_suffix(", or the next open day")
  is_allowed_for = match @allowance {
    some(period) => period.is_written_as(length)
    none => length == "same day" or length == "0 days"
  }

  line.key == "delivery by " + @name
    and is_allowed_for
    and @needs_open_day == value.ends_with(", or the next open day")
}

fn is_rule(key: Text) -> Bool { key.starts_with(method_prefix) or other_keys.has(key) }

fn required(rules: [Line], key: Str) -> Line {
  claim if succeeds {
    has_key(rules, key) and every line in rules {
      if line.key == key { line == result }
    }
  }

  lines.find(rules, key) else fail missing(key)
}

fn missing(key: Str) -> Mistake { Mistake { line: none, message: "there's no \"{key}\" line" } }

fn parse_day_one(line: Line) -> DayOne {
  match lines.normalized(line.value) {
    "the day after delivery" => :day_after
    "the day of delivery" => :same_day
    else => fail line.mistake(`day one is "the day after delivery" or "the day of delivery"`)
  }
}

fn parse_weekdays(line: Line) -> List<Weekday> {
  claim if succeeds { are_named_by(result, line.value) }

  if lines.normalized(line.value) == "none" { return [] }

  weekdays = line.value.split(',').map(name => {
    Weekday.from_name(lines.normalized(name))
      else fail line.mistake("\"{name.trim()}\" isn't a day of the week")
  })

  if Weekday.all.all(weekday => weekdays.has(weekday)) {
    fail line.mistake("the tribunal has to open on some day of the week")
  }

  weekdays
}

fn parse_methods(rules: [Line]) -> List<Method> {
  claim if succeeds { are_stated_by(result, rules) }
  claim if succeeds {
    every line in rules {
      if line.key.starts_with(method_prefix) {
        any method in result { method.is_stated_by(line) }
      }
    }
  }

  var methods = List<Method>()
  for line in rules {
    name = line.key.strip_prefix(method_prefix) else continue
    if methods.any(method => method.is_named(name)) { fail line.repeated() }

    value = lines.normalized(line.value)
    length = value.trim_suffix(", or the next open day")
    methods.push(Method {
      name,
      allowance: if length is "same day" | "0 days" { none } else { periods.parse(line, length) },
      needs_open_day: length != value,
    })
  }

  methods
}
