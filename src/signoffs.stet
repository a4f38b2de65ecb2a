// Sign-offs, and the text that they're kept in.
import json
import ./grading { Grade }

// A sign-off fits a test if they have the same key. `path` is relative to the sign-offs' folder.
pub data Key { path: Text, name: Text, grade: Grade, stamp: Text }

pub data Signoff { key: Key, reason: Reason }

pub type Reason = Text
  where is_reason(it), "can't be blank, or have a tab or other control character"

fn is_reason(text: Str) -> Bool { not text.is_blank() and not has_control(text) }

fn has_control(text: Str) -> Bool { text.chars.any(c => Int(c) is 0..=0x1f | 0x7f..=0x9f) }

pub table Mistake | message: Str {
  not_utf8        | "it isn't UTF-8"
  bad_fields      | "it needs five fields between tabs: path, test name, grade, stamp and reason"
  bad_path        | "its path starts with a quote, but isn't a JSON string"
  bad_grade       | "its grade has to be hollow or uncertain"
  bad_reason      | "its reason is blank, or has a control character"
}

pub data Malformed { line: Int, mistake: Mistake }

const byte_order_mark = "\u{feff}"

pub fn parse(contents: [u8]) -> List<Signoff> {
  text = contents.strip_prefix(byte_order_mark) else contents
  var signoffs = List<Signoff>()
  for at, bytes in text.split('\n').list() {
    signoff = parse_line(bytes) catch mistake { fail Malformed { line: at + 1, mistake } }
    if signoff is some(found) { signoffs.push(found) }
  }

  signoffs
}

// Returns none for a blank line.
fn parse_line(bytes: [u8]) -> Signoff? {
  line = bytes.utf8() else fail Mistake.not_utf8
  if line.is_blank() { return none }
  fields = line.trim_suffix("\r").split('\t').list()
  [written, name, word, stamp, why] = fields else fail Mistake.bad_fields
  if [written, name, stamp].any(field => field.is_empty()) { fail Mistake.bad_fields }
  path = read_path(written) else fail Mistake.bad_path
  grade = Grade.from_name(word) else fail Mistake.bad_grade
  if grade is :effective { fail Mistake.bad_grade }
  reason = Reason.of(why) else fail Mistake.bad_reason
  Signoff { key: Key { path, name, grade, stamp }, reason }
}

pub fn format(signoffs: [Signoff]) -> Text {
  var text = ""
  for signoff in signoffs {
    key = signoff.key
    text.add(
      "{written_path(key.path)}\t{key.name}\t{key.grade.name}\t{key.stamp}\t{signoff.reason}\n"
    )
  }

  text
}

// Quotes a path that wouldn't be read back as it is.
pub fn written_path(path: Str) -> Text {
  is_odd = has_control(path) or path.starts_with("\"") or path.starts_with(byte_order_mark)
  if is_odd { json.encode<Text>(path) } else { path }
}

fn read_path(written: Str) -> Text? {
  if written.starts_with("\"") { json.try_decode<Text>(written) } else { written }
}
