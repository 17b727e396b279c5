// The lines that the worker reads.
import ./billing { Cap, Money }
import ./requests { Group, Kind }

// Names become the provider's arguments, which the system limits.
const max_name_bytes = 255
const max_line_bytes = 4096

// Some tools begin a file with this, so in files that were joined it can begin any line.
const byte_order_mark: [u8] = [0xef, 0xbb, 0xbf]

// The longest line, with a mark and CR LF.
pub const max_raw_line_bytes = byte_order_mark.size + max_line_bytes + 2

pub type Line =
  | blank
  | build(id: Text, kind: Kind, group: Group)
  | rush(id: Text)
  | cap(cap: Cap, reserve: Cap?)
  | report
  | drain

pub table Problem | message: Str {
  unknown         | "expected build ID PROJECT [TARGET], urgent ID PROJECT [TARGET], rush ID, cap AMOUNT [RESERVE], report or drain"
  bad_name        | "a name has up to 255 letters, digits, dots, dashes and underscores, and begins with a letter or a digit"
  too_long        | "the line is too long"
  id_in_use       | "a request with this id hasn't finished"
  no_such_request | "no unfinished request has this id"
  bad_amount      | "an amount is a number from 0 to 1000000000, with up to 4 decimal places"
  large_reserve   | "the reserve would be larger than the cap"
}

// A provider is likely to put names in a shell command or a path, so they hold nothing that's
// special there.
pub fn is_name(word: Str) -> Bool {
  first = word.get(0) else return false
  word.size <= max_name_bytes
    and (first.is_letter() or first.is_digit())
    and word.bytes.all(c => c.is_letter() or c.is_digit() or c is '.' | '-' | '_')
}

pub fn parse(marked: [u8]) -> Line {
  line = marked.strip_prefix(byte_order_mark) else marked
  if line.size > max_line_bytes { fail Problem.too_long }
  if line.trim_start().starts_with("#") { return :blank }
  text = line.utf8() else fail Problem.unknown
  match text.words().list() {
    [] => :blank
    ["report"] => :report
    ["drain"] => :drain
    ["build", id, project] => request(id, project, "default", :ordinary)
    ["build", id, project, target] => request(id, project, target, :ordinary)
    ["urgent", id, project] => request(id, project, "default", :urgent)
    ["urgent", id, project, target] => request(id, project, target, :urgent)
    ["rush", id] => :rush(id)
    ["cap", cap] => :cap(amount(cap), none)
    ["cap", cap, reserve] => :cap(amount(cap), amount(reserve))
    else => fail Problem.unknown
  }
}

fn request(id: Str, project: Str, target: Str, group: Group) -> Line {
  if not (is_name(id) and is_name(project) and is_name(target)) { fail Problem.bad_name }
  :build(id, Kind { project, target }, group)
}

fn amount(word: Str) -> Cap {
  money = Money.read(word) else fail Problem.bad_amount
  Cap.of(money) else fail Problem.bad_amount
}
