// Splits the file of cases into each case's lines. Those are read separately, by cases.stet, so
// that a mistake in one case doesn't hold up the others.
import ./lines { Line, Mistake }
import ./names

// One case's lines.
pub data Entry { heading: Line, body: List<Line> = [], is_name_shared: Bool = false }

// Splits a file at each "case:" line.
pub fn split(text: Str) -> List<Entry> {
  spec written = lines.split(text)
  claim succeeds == (written.first()?.key == "case")

  // Each line goes to the case that it's written under.
  claim if succeeds {
    lines_of(result) == written and every entry in result { entry.is_one_case() }
  }

  claim if succeeds {
    every entry in result {
      entry.is_name_shared == (count_named(result, names.case_key(entry.heading.value)) > 1)
    }
  }

  var entries = group(lines.split(text))
  if entries.is_empty() { fail Mistake { line: none, message: "there are no cases" } }
  mark_shared_names(edit entries)
  entries
}

fn group(take written: List<Line>) -> List<Entry> {
  spec all = old written
  claim succeeds == (all.size == 0 or all[0].key == "case")
  claim if succeeds {
    lines_of(result) == all and every entry in result { entry.is_one_case() }
  }

  var entries = List<Entry>()
  for at, line in take written {
    invariant lines_of(entries) == all[..at] and every entry in entries { entry.is_one_case() }
    invariant if at == 0 {
      entries.is_empty()
    } else {
      all[0].key == "case" and not entries.is_empty()
    }

    if line.key == "case" {
      entries.push(Entry { heading: line })
    } else {
      var entry = entries.pop() else fail line.mistake(`a case begins with "case: NAME"`)
      entry.body.push(line)
      entries.push(entry)
    }
  }

  entries
}

fn mark_shared_names(edit entries: List<Entry>) {
  claim entries == (old entries).map(entry => Entry {
    ..entry,
    is_name_shared: count_named(old entries, names.case_key(entry.heading.value)) > 1,
  })

  var name_counts = Map<Text, Int>()
  for at, entry in entries {
    invariant every name: Text {
      (name_counts.get(name) else 0) == count_named(entries[..at], name)
    }

    name_counts.increment(names.case_key(entry.heading.value))
  }

  for edit entry in entries {
    entry.is_name_shared = name_counts.get(names.case_key(entry.heading.value)) != 1
  }
}

spec fn lines_of(entries: [Entry]) -> [Line] {
  entries.flat_map(entry => [entry.heading] + entry.body)
}

spec fn Entry.is_one_case(self) -> Bool {
  @heading.key == "case" and every line in @body { line.key != "case" }
}

spec fn count_named(entries: [Entry], name: Str) -> Int {
  entries.count(entry => names.case_key(entry.heading.value) == name)
}
