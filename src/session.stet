// Carries out statements.
import ./changes { Commit }
import ./database { Database, nothing_else_changes }
import ./draft { Draft }
import ./links { Site, can_reach, is_same }
import ./mistakes { Mistake }
import ./output
import ./plan {
  draft_takes_effect, is_net_effect, is_net_rule_effect, is_rename, rule_edits_take_effect,
}
import ./questions
import ./rules { Kind, Rule, is_broken, is_verdict }
import ./script { Statement }
import ./sites { Name, keeps_meanings, with_name }
import ./store { Writer }
import ./target { Target, saves_nothing }
import ./view { is_report }

pub type Session { target: Target, database: Database, draft: Draft = Draft {} }

pub fn Session.open(folder: Path) -> Session {
  claim if succeeds { not result.is_rehearsal() }

  (writer, saved) = store.open_to_write(folder)
  Session { target: :files(writer), database: saved.recover() }
}

pub fn Session.rehearse(folder: Path) -> Session {
  claim if succeeds { result.is_rehearsal() }

  (rehearsal, saved) = store.open_to_rehearse(folder)
  Session { target: :rehearsal(rehearsal), database: saved.recover() }
}

pub spec fn Session.is_rehearsal(self) -> Bool { @target is :rehearsal(_) }

// The commit would have broken a rule. It's in memory but not on disk, so the session has to end.
pub data Refused {}

pub fn Session.has_edits(self) -> Bool { @draft.has_edits() }

pub fn Session.execute(edit self, statement: Statement) {
  // A name never comes to mean another site.
  claim keeps_meanings(old @database.sites, @database.sites)

  // Only a commit changes the links, and it makes them what the edits have asked for. These claims
  // are about every name of a site.
  claim if succeeds {
    every from: Name, to: Name {
      @has_link_by_any_names(from, to)
        == if statement is :commit(_) {
          (old self).wants(from, to)
        } else {
          (old self).has_link_by_any_names(
            called_before(statement, from),
            called_before(statement, to),
          )
        }
    }
  }

  // The last edit of a link decides, and no other link is affected.
  claim if succeeds {
    every from: Name, to: Name {
      @wants(from, to) == match statement {
        :add(start, end) if @means_same(start, from) and @means_same(end, to) => true
        :remove(start, end) if @means_same(start, from) and @means_same(end, to) => false
        :rollback => (old self).has_link_by_any_names(from, to)
        :rename(_, _) => @has_link_by_any_names(from, to)
        else => (old self).wants(from, to)
      }
    }
  }

  // The same goes for the rules. An edit leaves its pair with just the rule that it names, if any.
  claim if succeeds {
    every kind: Kind, from: Name, to: Name {
      @has_rule_by_any_names(kind, from, to)
        == if statement is :commit(_) {
          (old self).wants_rule(kind, from, to)
        } else {
          (old self).has_rule_by_any_names(
            kind,
            called_before(statement, from),
            called_before(statement, to),
          )
        }
    }
  }

  claim if succeeds {
    every kind: Kind, from: Name, to: Name {
      @wants_rule(kind, from, to) == match statement {
        :set_rule(wanted, start, end) if @means_same(start, from) and @means_same(end, to) =>
          wanted == kind
        :rollback => (old self).has_rule_by_any_names(kind, from, to)
        :rename(_, _) => @has_rule_by_any_names(kind, from, to)
        else => (old self).wants_rule(kind, from, to)
      }
    }
  }

  claim if statement is :set_rule(_, from, to) {
    succeeds
        == ((old @draft).knows(old @database, from)
          and (old @draft).knows(old @database, to)
          and not @means_same(from, to))
      and (succeeds or identical(self, old self))
  }

  claim @is_rehearsal() == (old self).is_rehearsal()
  claim if (old self).is_rehearsal() { saves_nothing() }

  // A removal is refused just if it names an unknown site, and then it changes nothing.
  claim if statement is :remove(from, to) {
    succeeds == ((old @draft).knows(old @database, from) and (old @draft).knows(old @database, to))
      and (succeeds or identical(self, old self))
  }

  // An addition makes its sites known until its commit ends, and a committed site stays known. So
  // the removals of a commit that has been saved are accepted if it's sent again.
  claim statement is :rename(_, _)
    or (old @database).sites.list().is_prefix_of(@database.sites.list())
  claim if succeeds {
    every name: Name {
      @draft.named.has(name) == match statement {
        :add(from, to) if name == @current(from) or name == @current(to) => true
        :commit(_) | :rollback => false
        else => (old @draft).named.has(name)
      }
    }
  }

  match statement {
    :add(from, to) => @draft.add(@current(from), @current(to))
    :remove(from, to) => @draft.remove(@database, @current(from), @current(to))
    :set_rule(kind, from, to) => @draft.set_rule(@database, kind, @current(from), @current(to))
    :rename(old_name, new_name) => @rename(old_name, new_name)
    :commit(is_forced) => @commit(is_forced)
    :rollback => @draft = Draft {}
    :ask(question) => {
      @target.check_files()
      _ = questions.answer(@database, question)
    }
    :report(number) => {
      past = @target.back_to(number)
      questions.report(@database.sites, @database.view.links, copy @database.rules, past)
    }
  }
}

// Edits go by the current names, so that the last one decides whichever names they use.
fn Session.current(self, name: Name) -> Name { @database.sites.current_name(name) }

spec fn Session.means_same(self, name: Name, other: Name) -> Bool {
  name == other
    or (@database.sites.find(name) is some(site) and @database.sites.find(other) == site)
}

// A name that this site had just before the statement.
spec fn called_before(statement: Statement, name: Name) -> Name {
  if statement is :rename(old_name, new_name) and name == new_name { old_name } else { name }
}

spec fn Session.has_link_by_any_names(self, from: Name, to: Name) -> Bool {
  @database.sites.find(from) is some(start)
    and @database.sites.find(to) is some(end)
    and @database.view.links.has(start, end)
}

// Whether the link would exist after a commit.
spec fn Session.wants(self, from: Name, to: Name) -> Bool {
  @draft.is_wanted.get((@current(from), @current(to))) else @has_link_by_any_names(from, to)
}

spec fn Session.has_rule_by_any_names(self, kind: Kind, from: Name, to: Name) -> Bool {
  @database.sites.find(from) is some(start)
    and @database.sites.find(to) is some(end)
    and @database.rules.has(Rule { kind, from: start, to: end })
}

spec fn Session.wants_rule(self, kind: Kind, from: Name, to: Name) -> Bool {
  @draft.is_rule_wanted.get((kind, @current(from), @current(to)))
    else @has_rule_by_any_names(kind, from, to)
}

spec fn breaks_a_rule(before: Database, after: Database) -> Bool {
  any rule: Rule {
    is_broken(rule, after.rules.keys(), after.view.links)
      and not is_broken(rule, before.rules.keys(), before.view.links)
  }
}

fn Session.commit(edit self, is_forced: Bool) {
  claim before output.report(_, number, change) {
    (old self).is_rehearsal()
      or any Writer.save(commit: saved) returned _ {
        saved.number == number and saved.change == change
      }
  }

  claim not @draft.has_edits() and @draft.named.is_empty()
  claim keeps_meanings(old @database.sites, @database.sites)
  claim every name: Name { @current(name) == (old self).current(name) }
  claim (old @database).sites.list().is_prefix_of(@database.sites.list())
  claim @is_rehearsal() == (old self).is_rehearsal()
  claim if (old self).is_rehearsal() { saves_nothing() }

  // Even if it's refused, what's judged is the links and the rules that the edits asked for.
  claim every from: Name, to: Name {
    @has_link_by_any_names(from, to) == (old self).wants(from, to)
  }

  claim every kind: Kind, from: Name, to: Name {
    @has_rule_by_any_names(kind, from, to) == (old self).wants_rule(kind, from, to)
  }

  // It's refused only if it isn't forced and breaks a rule, and then it never succeeds or saves.
  claim if fails Refused(_) {
    not is_forced and breaks_a_rule(old @database, @database) and output.refusal.calls.size == 1
  }

  claim if not is_forced and breaks_a_rule(old @database, @database) {
    fails and saves_nothing() and output.report never called and output.line never called
  }

  claim every output.refusal(sites, listed) returned _ {
    fails Refused(_) and identical(sites, @database.sites) and every rule: Rule {
      listed.has(rule)
        == (is_broken(rule, @database.rules.keys(), @database.view.links)
          and not is_broken(rule, old @database.rules.keys(), old @database.view.links))
    }
  }

  // What goes into the log is the edits' net effect too.
  claim every Writer.save(commit: saved) returned _ {
    saved.change.rename is none
      and is_net_effect(
        old @database,
        old @draft,
        (old @database).sites.list() + saved.new_sites,
        saved.change,
      )
      and is_net_rule_effect(
        old @database,
        old @draft,
        (old @database).sites.list() + saved.new_sites,
        saved.change.rules,
      )
  }

  // The report is the difference in what can be reached and in which rules are broken, and it's
  // printed once if anything changed.
  claim never uses Stdout except [output.report, output.refusal, output.line]
  claim every output.report(sites, _, change, outcomes, verdict) returned _ {
    identical(sites, @database.sites)
      and change.rename is none
      and is_report(outcomes, old @database.view.links, @database.view.links)
      and is_verdict(
        verdict,
        old @database.rules,
        old @database.view.links,
        @database.rules,
        @database.view.links,
      )
  }

  claim if succeeds {
    output.report.calls.size == @database.commit_number - old @database.commit_number
      and (output.report called or identical(@database, old @database))
  }

  claim if succeeds { output.report never failed and output.line.calls.size == 1 }

  draft = replace(edit @draft, Draft {})
  commit = plan.edits(@database, draft) else return @commit_nothing()

  // It's applied first, so that a commit that's too large for memory never gets into the log.
  (outcomes, verdict) = @database.apply_and_judge(commit)
  proof draft_takes_effect(old @database, draft, commit.change, @database)
  proof rule_edits_take_effect(old @database, draft, commit.change.rules, @database)
  if not is_forced and not verdict.broken.is_empty() {
    prove verdict.broken.has(verdict.broken.key_at(0))
    @target.check_files()
    output.refusal(@database.sites, verdict.broken)
    fail Refused {}
  }

  @target.save_and_report(edit @database, commit, outcomes, verdict)
}

spec fn Session.may_rename(self, old_name: Name, new_name: Name) -> Bool {
  not @draft.has_edits()
    and @database.sites.find(old_name) is some(site)
    and (@database.sites.find(new_name) else site) == site
}

fn Session.rename(edit self, old_name: Name, new_name: Name) {
  claim before output.report(_, number, change) {
    (old self).is_rehearsal()
      or any Writer.save(commit: saved) returned _ {
        saved.number == number and saved.change == change
      }
  }

  claim @is_rehearsal() == (old self).is_rehearsal() and identical(@draft, old @draft)
  claim if (old self).is_rehearsal() { saves_nothing() }

  // It changes nothing about which sites reach which, which rules are broken, or what a name means.
  claim is_same(@database.view.links, old @database.view.links)
  claim every rule: Rule { @database.rules.has(rule) == (old @database).rules.has(rule) }
  claim every from: Site, to: Site {
    can_reach(@database.view.links, from, to) == can_reach(old @database.view.links, from, to)
  }

  claim not breaks_a_rule(old @database, @database) and not breaks_a_rule(@database, old @database)
  claim keeps_meanings(old @database.sites, @database.sites)

  // Both names now mean the site that the old one did.
  claim if succeeds {
    every name: Name {
      @database.sites.find(name)
        == (old @database).sites.find(if name == new_name { old_name } else { name })
    }
  }

  // It's refused as a mistake just if it is one, and then it changes nothing.
  claim (fails :edits_waiting | :unknown_site(_) | :name_taken(_, _))
    == not (old self).may_rename(old_name, new_name)
  claim if not (old self).may_rename(old_name, new_name) {
    identical(self, old self) and saves_nothing()
  }

  // The site gets that name, and no other site's changes. It takes a number unless it had the name.
  claim if succeeds {
    (old @database).sites.find(old_name) is some(site)
      and @database.sites.list() == with_name((old @database).sites.list(), site, new_name)
  }

  claim if succeeds {
    output.report.calls.size == Int((old self).current(old_name) != new_name)
      and output.report.calls.size == @database.commit_number - old @database.commit_number
      and output.report never failed
      and output.line.calls.size == 1
  }

  // What's saved and reported is that rename, and nothing else.
  claim never uses Stdout except [output.report, output.line]
  claim every Writer.save(commit: saved) returned _ {
    is_rename(old @database, saved, old_name, new_name)
  }

  claim every output.report(_, number, change, outcomes, verdict) returned _ {
    is_rename(old @database, Commit { number, new_sites: [], change }, old_name, new_name)
      and is_report(outcomes, @database.view.links, @database.view.links)
      and every rule: Rule {
        not verdict.broken.has(rule) and not verdict.cleared.has(rule)
      }
  }

  if @draft.has_edits() { fail Mistake.edits_waiting }
  commit = plan.rename(@database, old_name, new_name) else return @commit_nothing()
  (outcomes, verdict) = @database.apply_and_judge(commit)
  proof nothing_else_changes(old @database, @database, outcomes, verdict)
  @target.save_and_report(edit @database, commit, outcomes, verdict)
}

fn Session.commit_nothing(edit self) {
  @target.check_files()
  output.line("nothing to commit")
}
