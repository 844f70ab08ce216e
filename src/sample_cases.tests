// Whole cases that several test files share, and ways to ask what `correct` makes of one.
import json
import ./back_pay { Case, Statement, correct }
import ./money { Money }
import ./samples { date }

pub const writer_json: [u8] = embed "../examples/curriculum_writer.json"
pub const leaver_json: [u8] = embed "../examples/june_leaver.json"

// The days on which README.md runs the two examples.
pub const writer_day = "2027-01-08"
pub const leaver_day = "2025-09-15"

// The curriculum writer is owed 13,600.
pub fn writer() -> Case { json.decode_strict<Case>(writer_json) }

// The June leaver is owed 3,600.
pub fn leaver() -> Case { json.decode_strict<Case>(leaver_json) }

pub fn statement(case: Case, today: Str = writer_day) -> Statement { correct(case, date(today)) }

pub fn owed(case: Case, today: Str = writer_day) -> Money { statement(case, today).back_pay }

// Returns the case's refusal, as a person reads it.
pub fn refusal(case: Case, today: Str = writer_day) -> Text {
  _ = statement(case, today) catch problem { return "{problem}" }
  "accepted"
}
