// The mistakes that a user can make in a command or a script. Each stops it with exit code 2.
import io

pub type Mistake =
  | not_utf8
  | text_after_cr
  | not_a_statement
  | bad_name(word: Text?)  // Only a rename's message gives the word.
  | bad_number
  | cut_off_rename
  | unknown_site(name: Text)
  | same_site(name: Text)
  | name_taken(name: Text, owner: Text)  // `owner` is the current name of the site that has it.
  | edits_waiting
  | edits_dropped
  | no_commits
  | no_such_commit(number: Int)
  | not_kept(number: Int)
  | unreadable_script(io.Error)
  | on_line(number: Int, Mistake)

const name_rule = "a site's name has to be one word, with no control characters"

Mistake is Shown {
  fn text(self) -> Text {
    match self {
      :not_utf8 => "the line isn't UTF-8"
      :text_after_cr => "the line goes on after a CR; lines have to end in LF or CRLF"
      :not_a_statement => "expected add A B, remove A B, require A B, forbid A B, release A B, "
        + "commit [force], rollback, rename OLD NEW, route A B, from A, to B, pairs, links, rules, "
        + "status or report [N]"
      :bad_name(none) => name_rule
      :bad_name(some(word)) => "can't use \"{word}\": {name_rule}"
      :bad_number => "expected a commit's number after report"
      :cut_off_rename => "a rename's line has to end in LF, as it may have been cut off"
      :unknown_site(name) => "there's no site named {name}"
      :same_site(name) => "a rule needs two different sites, but both are {name}"
      :name_taken(name, owner) if name == owner => "another site is named {name}"
      :name_taken(name, owner) => "{name} is an earlier name of another site, {owner}"
      :edits_waiting => "a rename is a commit of its own, so commit or roll back the edits first"
      :edits_dropped => "the script ended without a commit, so its last edits were dropped"
      :no_commits => "nothing has been committed yet"
      :no_such_commit(number) => "there's no commit {number}"
      :not_kept(number) => "the report of commit {number} is no longer kept"
      :unreadable_script(cause) => "{cause}"
      :on_line(number, mistake) => "line {number}: {mistake}"
    }
  }
}
