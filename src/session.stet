// Carries out statements.
import io
import ./database { Database, Draft }
import ./output
import ./script { Question, Statement }
import ./sites { Name }

pub type Session { database: Database = Database {}, draft: Draft = Draft {} }

pub fn Session.new() -> Session { Session {} }

// The script itself is at fault.
pub data BadScript { message: Text }

// Answers each line as it arrives, and stops at the first mistake.
pub fn Session.run(edit self, take input: io.Reader) {
  var line_number = 0
  input.each_line(line => {
    line_number += 1
    parsed = script.parse(line) catch mistake {
      fail BadScript { message: "line {line_number}: {mistake.message}" }
    }

    statement = parsed else return
    @execute(statement) catch sites.UnknownSite(unknown) {
      fail BadScript { message: "line {line_number}: {unknown}" }
    }
  })

  // A pipe whose writer died looks finished, so the end of the input never commits.
  if not @draft.is_wanted.is_empty() {
    fail BadScript { message: "the script ended without a commit, so its last edits were dropped" }
  }
}

pub fn Session.execute(edit self, statement: Statement) {
  match statement {
    :add(from, to) => @draft.is_wanted[(from, to)] = true
    :remove(from, to) => @remove(from, to)
    :commit => @commit()
    :rollback => @draft = Draft {}
    :ask(question) => answer(@database, question)
  }
}

fn Session.remove(edit self, from: Name, to: Name) {
  if not @database.would_have(@draft, from, to) {
    io.print_error("reach: warning: there's no link from {from} to {to} to remove")
  }

  @draft.is_wanted[(from, to)] = false
}

fn Session.commit(edit self) {
  draft = replace(edit @draft, Draft {})
  commit = @database.plan(draft) else return output.line("nothing to commit")
  outcomes = @database.apply(commit)
  output.commit(@database.sites, commit, outcomes)
}

pub fn answer(database: Database, question: Question) {
  names = database.sites
  view = database.view
  match question {
    :route(from, to) => output.route(names, view.route(names.number(from), names.number(to)))
    :from(name) => output.site_list(names, view.targets(names.number(name)))
    :to(name) => output.site_list(names, view.sources(names.number(name)))
    :pairs => output.pairs(names, "", from => view.targets(from))
    :links => output.pairs(names, "", from => view.links.outgoing[from].keys())
    :status => output.status(database)
  }
}
