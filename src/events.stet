// The kinds of event that a case can record, and the key that each is written with.
//
// This table is the only place where the running code spells the keys. So an event that's added to
// it can't hide in a case's name, and won't compile until cases.stet and review_order.stet say what
// it does. Spec functions spell the keys for themselves, so that a slip here fails a proof.
import ./lines { Line }

// A key that has a method goes on with the method's name.
pub table Event   | key: Str                  | has_method: Bool {
  decision        | "decision sent by "       | true
  request         | "review requested"        | false
  acceptance      | "late request accepted"   | false
  outcome         | "review outcome sent by " | true
  withdrawal      | "review withdrawn"        | false
  extension_until | "extension until"         | false
  extension_by    | "extension by"            | false
  appeal          | "appeal received"         | false
}

pub fn Event.is_on(self, line: Line) -> Bool {
  if @has_method { line.key.starts_with(@key) } else { line.key == @key }
}

// Returns none if the line isn't an event.
pub fn find(line: Line) -> Event? {
  claim result == named_by(line.key)

  // So a decision's key is never an outcome's too, and it doesn't matter which is tried first.
  prove if Event.decision.is_on(line) { line.key.bytes[0] == 'd' }

  Event.all.first_where(event => event.is_on(line))
}

// The name of the method on a line that has this event.
pub fn Event.method_on(self, line: Line) -> Str { line.key.trim_prefix(@key) }

// The key as README.md gives it, as in "decision sent by METHOD".
pub fn Event.pattern(self) -> Text {
  if @has_method { "{@key}METHOD" } else { @key }
}

spec fn named_by(key: Str) -> Event? {
  match key {
    "review requested" => :request
    "late request accepted" => :acceptance
    "review withdrawn" => :withdrawal
    "extension until" => :extension_until
    "extension by" => :extension_by
    "appeal received" => :appeal
    _ if key.starts_with("review outcome sent by ") => :outcome
    _ if key.starts_with("decision sent by ") => :decision
    else => none
  }
}
