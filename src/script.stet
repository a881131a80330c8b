// The language that `run` reads, which has a statement on each line.
import io
import ./mistakes { Mistake }
import ./rules { Kind }
import ./sites { Name }

pub type Question = route(Name, Name) | from(Name) | to(Name) | pairs | links | rules | status

pub type Statement =
  | add(Name, Name)
  | remove(Name, Name)
  | set_rule(Kind?, Name, Name)  // With no kind, it releases the pair.
  | rename(Name, Name)
  | commit(is_forced: Bool)
  | rollback
  | ask(Question)
  | report(Int?)

const byte_order_mark = "\u{feff}"

// Unlike the reader's own lines, these keep their endings, which show that they're whole.
pub fn read_line(edit input: io.Reader) -> List<u8>? {
  start = input.position()
  var line = try input.read_until('\n')
  if input.position() - start > line.size { line.push('\n') }
  if start == 0 and line.starts_with(byte_order_mark) { line.remove_range(0, byte_order_mark.size) }
  line
}

// Takes a line with its ending, if it has one. Returns none for a blank line or a comment.
pub fn parse(line: [u8]) -> Statement? {
  text = line.utf8() else fail Mistake.not_utf8
  if text.cut('\r').1 is some(rest) and not rest.is_blank() { fail Mistake.text_after_cr }
  if text.is_blank() or text.trim_start().starts_with("#") { return none }

  match text.words().list() {
    ["add", from, to] => :add(name(from), name(to))
    ["remove", from, to] => :remove(name(from), name(to))
    ["require", from, to] => :set_rule(:require, name(from), name(to))
    ["forbid", from, to] => :set_rule(:forbid, name(from), name(to))
    ["release", from, to] => :set_rule(none, name(from), name(to))
    // A rename commits at once, and the start of a name is a name too.
    ["rename", _, _] if not text.ends_with("\n") => fail Mistake.cut_off_rename
    ["rename", old_name, new_name] => rename(old_name, new_name)
    ["commit"] => :commit(is_forced: false)
    ["commit", "force"] => :commit(is_forced: true)
    ["rollback"] => :rollback
    ["route", from, to] => :ask(:route(name(from), name(to)))
    ["from", site] => :ask(:from(name(site)))
    ["to", site] => :ask(:to(name(site)))
    ["pairs"] => :ask(:pairs)
    ["links"] => :ask(:links)
    ["rules"] => :ask(:rules)
    ["status"] => :ask(:status)
    ["report"] => :report(none)
    ["report", digits] => :report(digits.to_int() else fail Mistake.bad_number)
    else => fail Mistake.not_a_statement
  }
}

fn name(word: Str) -> Name { Name.of(word) else fail Mistake.bad_name(none) }

// Unlike the other statements, a rename says which word isn't a name.
pub fn rename(old_name: Str, new_name: Str) -> Statement {
  from = Name.of(old_name) else fail Mistake.bad_name(old_name)
  to = Name.of(new_name) else fail Mistake.bad_name(new_name)
  :rename(from, to)
}

expect parse("  add a\tb ") == :add("a", "b")
expect parse("forbid a b") == :set_rule(:forbid, "a", "b")
expect parse("route add #1") == :ask(:route("add", "#1"))
expect parse(" # add a b") is none and parse("") is none
expect parse("report") == :report(none) and parse("report 12") == :report(12)
expect parse("report last") fails :bad_number
expect parse("add a") fails :not_a_statement
expect parse("commit now") fails :not_a_statement
expect parse("from a\u{7}") fails :bad_name(none)
expect parse([0xff]) fails :not_utf8
