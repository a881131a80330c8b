// Carries out statements: edits go into a draft, and commits and renames go to a target.
//
// The terms that the claims use are defined in specs/session.stet.
part specs/session, proofs/session

import ./changes { Change, Commit }
import ./database { Database, nothing_else_changes }
import ./draft { Draft }
import ./links { Site, can_reach, is_same }
import ./mistakes { Mistake }
import ./output
import ./plan {
  draft_takes_effect, is_net_effect, is_net_rule_effect, is_rename, rule_edits_take_effect,
}
import ./questions
import ./rules { Kind, Rule, is_broken, is_verdict }
import ./script { Statement }
import ./sites { Name, Sites, keeps_meanings, with_name }
import ./store { Writer }
import ./target { Target, saves_nothing }
import ./view { is_report }

pub type Session { target: Target, database: Database, draft: Draft = Draft {} }

pub fn Session.open(folder: Path) -> Session {
  claim if succeeds { not result.is_rehearsal() }

  (writer, saved) = store.open_to_write(folder)
  Session { target: :files(writer), database: saved.recover() }
}

pub fn Session.rehearse(folder: Path) -> Session {
  claim if succeeds { result.is_rehearsal() }

  (rehearsal, saved) = store.open_to_rehearse(folder)
  Session { target: :rehearsal(rehearsal), database: saved.recover() }
}

pub fn Session.has_edits(self) -> Bool { @draft.has_edits() }

pub fn Session.execute(edit self, statement: Statement) {
  claim keeps_rehearsing(old self, self)
  claim keeps_meanings(old @database.sites, @database.sites)
  claim statement is :rename(_, _) or keeps_names(old self, self)
  claim checks_edit(old self, statement, self, succeeds)
  claim if succeeds { has_right_links(old self, statement, self) }
  claim if succeeds { has_right_rules(old self, statement, self) }
  claim if succeeds { has_right_named_sites(old self, statement, self) }

  match statement {
    :add(from, to) => @draft.add(@current(from), @current(to))
    :remove(from, to) => @draft.remove(@database, @current(from), @current(to))
    :set_rule(kind, from, to) => @draft.set_rule(@database, kind, @current(from), @current(to))
    :rename(old_name, new_name) => @rename(old_name, new_name)
    :commit(is_forced) => @commit(is_forced)
    :rollback => @draft = Draft {}
    :ask(question) => {
      @target.check_files()
      _ = questions.answer(@database, question)
    }
    :report(number) => {
      past = @target.back_to(number)
      questions.report(@database.sites, @database.view.links, copy @database.rules, past)
    }
  }
}

fn Session.current(self, name: Name) -> Name { @database.sites.current_name(name) }

// The commit would have broken a rule. It's in memory but not on disk, so the session has to end.
pub data Refused {}

fn Session.commit(edit self, is_forced: Bool) {
  claim never uses Stdout except [output.report, output.refusal, output.line]
  claim before output.report(_, number, change) { may_report(old self, number, change) }
  claim keeps_rehearsing(old self, self)
  claim has_applied_edits(old self, self)
  claim saves_net_effect(old self)
  claim reports_difference(old @database, @database)
  claim if succeeds { reports_once(old @database, @database) }
  claim if succeeds { output.report called or identical(@database, old @database) }

  // It's refused only if it isn't forced and breaks a rule, and then it never succeeds or saves.
  claim if fails Refused(_) {
    must_refuse(is_forced, old @database, @database) and output.refusal.calls.size == 1
  }

  claim if must_refuse(is_forced, old @database, @database) {
    fails and saves_nothing() and reports_nothing()
  }

  claim every output.refusal(sites, listed) returned _ {
    fails Refused(_) and is_refusal(sites, listed, old @database, @database)
  }

  draft = replace(edit @draft, Draft {})
  commit = plan.edits(@database, draft) else return @commit_nothing()

  // It's applied first, so that a commit that's too large for memory never gets into the log.
  (outcomes, verdict) = @database.apply_and_judge(commit)
  proof draft_takes_effect(old @database, draft, commit.change, @database)
  proof rule_edits_take_effect(old @database, draft, commit.change.rules, @database)
  proof any_names_will_do(old self, self)
  if not is_forced and not verdict.broken.is_empty() {
    prove verdict.broken.has(verdict.broken.key_at(0))
    @target.check_files()
    output.refusal(@database.sites, verdict.broken)
    fail Refused {}
  }

  @target.save_and_report(edit @database, commit, outcomes, verdict)
}

fn Session.rename(edit self, old_name: Name, new_name: Name) {
  claim never uses Stdout except [output.report, output.line]
  claim before output.report(_, number, change) { may_report(old self, number, change) }
  claim keeps_rehearsing(old self, self)
  claim changes_only_names(old self, self)
  claim saves_and_reports_rename(old @database, old_name, new_name, @database)
  claim if succeeds { has_renamed(old self, old_name, new_name, self) }
  claim if succeeds { reports_once(old @database, @database) }

  // It's refused as a mistake just if it is one, and then it changes nothing.
  spec is_mistake = not (old self).may_rename(old_name, new_name)
  claim (fails :edits_waiting | :unknown_site(_) | :name_taken(_, _)) == is_mistake
  claim if is_mistake { identical(self, old self) and saves_nothing() }

  if @draft.has_edits() { fail Mistake.edits_waiting }
  commit = plan.rename(@database, old_name, new_name) else return @commit_nothing()
  (outcomes, verdict) = @database.apply_and_judge(commit)
  proof nothing_else_changes(old @database, @database, outcomes, verdict)
  proof both_names_agree(old @database.sites, @database.sites, old_name, new_name)
  @target.save_and_report(edit @database, commit, outcomes, verdict)
}

fn Session.commit_nothing(edit self) {
  @target.check_files()
  output.line("nothing to commit")
}
