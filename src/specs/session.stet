// What the session's claims mean. `before` and `after` are as of a call's start and its end.
part of session

// These say what a session holds. Unlike the database's and the draft's own lookups, they know a
// site by any name that it has or has had.
pub spec fn Session.is_rehearsal(self) -> Bool { @target.is_rehearsal() }

spec fn Session.means_same(self, name: Name, other: Name) -> Bool {
  name == other
    or (@database.sites.find(name) is some(site) and @database.sites.find(other) == site)
}

spec fn Session.has_link_by_any_names(self, from: Name, to: Name) -> Bool {
  @database.sites.find(from) is some(start)
    and @database.sites.find(to) is some(end)
    and @database.view.links.has(start, end)
}

spec fn Session.has_rule_by_any_names(self, kind: Kind, from: Name, to: Name) -> Bool {
  @database.sites.find(from) is some(start)
    and @database.sites.find(to) is some(end)
    and @database.rules.has(Rule { kind, from: start, to: end })
}

// Whether the link would exist after a commit.
spec fn Session.wants_link(self, from: Name, to: Name) -> Bool {
  @draft.is_wanted.get((@current(from), @current(to))) else @has_link_by_any_names(from, to)
}

spec fn Session.wants_rule(self, kind: Kind, from: Name, to: Name) -> Bool {
  @draft.is_rule_wanted.get((kind, @current(from), @current(to)))
    else @has_rule_by_any_names(kind, from, to)
}

// A rehearsal stays one, and saves nothing. No other session becomes one.
spec fn keeps_rehearsing(before: Session, after: Session) -> Bool {
  after.is_rehearsal() == before.is_rehearsal() and if before.is_rehearsal() { saves_nothing() }
}

// Each site that was there still has its current name.
spec fn keeps_names(before: Session, after: Session) -> Bool {
  before.database.sites.list().is_prefix_of(after.database.sites.list())
}

// A removal is refused just if it names an unknown site. So is an edit of a rule, which also needs
// two different sites. An edit that's refused changes nothing.
spec fn checks_edit(
  before: Session,
  statement: Statement,
  after: Session,
  is_accepted: Bool,
) -> Bool {
  is_valid = match statement {
    :remove(from, to) => before.knows_both(from, to)
    :set_rule(_, from, to) => before.knows_both(from, to) and not after.means_same(from, to)
    else => return true
  }

  is_accepted == is_valid and (is_accepted or identical(after, before))
}

spec fn Session.knows_both(self, from: Name, to: Name) -> Bool {
  @draft.knows(@database, from) and @draft.knows(@database, to)
}

// Only a commit changes the links, and it makes them what the edits have asked for. The last edit
// of a link decides, and no other link is affected.
spec fn has_right_links(before: Session, statement: Statement, after: Session) -> Bool {
  every from: Name, to: Name {
    exists = if statement is :commit(_) {
      before.wants_link(from, to)
    } else {
      before.has_link_by_any_names(called_before(statement, from), called_before(statement, to))
    }

    is_wanted = match statement {
      :add(start, end) if after.means_same(start, from) and after.means_same(end, to) => true
      :remove(start, end) if after.means_same(start, from) and after.means_same(end, to) => false
      :rollback => before.has_link_by_any_names(from, to)
      :rename(_, _) => after.has_link_by_any_names(from, to)
      else => before.wants_link(from, to)
    }

    after.has_link_by_any_names(from, to) == exists and after.wants_link(from, to) == is_wanted
  }
}

// The same goes for the rules. An edit leaves its pair with just the rule that it names, if any.
spec fn has_right_rules(before: Session, statement: Statement, after: Session) -> Bool {
  every kind: Kind, from: Name, to: Name {
    exists = if statement is :commit(_) {
      before.wants_rule(kind, from, to)
    } else {
      before.has_rule_by_any_names(
        kind,
        called_before(statement, from),
        called_before(statement, to),
      )
    }

    is_wanted = match statement {
      :set_rule(wanted, start, end)
        if after.means_same(start, from) and after.means_same(end, to) => wanted == kind
      :rollback => before.has_rule_by_any_names(kind, from, to)
      :rename(_, _) => after.has_rule_by_any_names(kind, from, to)
      else => before.wants_rule(kind, from, to)
    }

    after.has_rule_by_any_names(kind, from, to) == exists
      and after.wants_rule(kind, from, to) == is_wanted
  }
}

// A name that this site had just before the statement.
spec fn called_before(statement: Statement, name: Name) -> Name {
  if statement is :rename(old_name, new_name) and name == new_name { old_name } else { name }
}

// An addition makes its sites known until its commit ends, and a committed site stays known. So the
// removals of a commit that has been saved are accepted if it's sent again.
spec fn has_right_named_sites(before: Session, statement: Statement, after: Session) -> Bool {
  every name: Name {
    after.draft.named.has(name) == match statement {
      :add(from, to) if name == after.current(from) or name == after.current(to) => true
      :commit(_) | :rollback => false
      else => before.draft.named.has(name)
    }
  }
}

// Except in a rehearsal, a commit is reported only once it has been saved.
spec fn may_report(before: Session, number: Size, change: Change) -> Bool {
  before.is_rehearsal()
    or any Writer.save(commit: saved) returned _ {
      saved.number == number and saved.change == change
    }
}

// The links and the rules are those that the edits asked for, and no name has changed. That holds
// even if the commit is refused, so it's what gets judged.
spec fn has_applied_edits(before: Session, after: Session) -> Bool {
  not after.draft.has_edits()
    and after.draft.named.is_empty()
    and keeps_meanings(before.database.sites, after.database.sites)
    and keeps_names(before, after)
    and (every name: Name { after.current(name) == before.current(name) })
    and (every from: Name, to: Name {
      after.has_link_by_any_names(from, to) == before.wants_link(from, to)
    })
    and every kind: Kind, from: Name, to: Name {
      after.has_rule_by_any_names(kind, from, to) == before.wants_rule(kind, from, to)
    }
}

// What goes into the log is the edits' net effect too.
spec fn saves_net_effect(before: Session) -> Bool {
  every Writer.save(commit: saved) returned _ {
    names = before.database.sites.list() + saved.new_sites
    saved.change.rename is none
      and is_net_effect(before.database, before.draft, names, saved.change)
      and is_net_rule_effect(before.database, before.draft, names, saved.change.rules)
  }
}

// The report is the difference in what can be reached, and in which rules are broken.
spec fn reports_difference(before: Database, after: Database) -> Bool {
  every output.report(sites, _, change, outcomes, verdict) returned _ {
    identical(sites, after.sites)
      and change.rename is none
      and is_report(outcomes, before.view.links, after.view.links)
      and is_verdict(verdict, before.rules, before.view.links, after.rules, after.view.links)
  }
}

// There's a whole report just if a commit took a number, and a last line either way.
spec fn reports_once(before: Database, after: Database) -> Bool {
  output.report.calls.size == after.commit_number - before.commit_number
    and output.report never failed
    and output.line.calls.size == 1
}

spec fn reports_nothing() -> Bool { output.report never called and output.line never called }

spec fn must_refuse(is_forced: Bool, before: Database, after: Database) -> Bool {
  not is_forced and breaks_a_rule(before, after)
}

spec fn breaks_a_rule(before: Database, after: Database) -> Bool {
  any rule: Rule { is_newly_broken(rule, before, after) }
}

spec fn is_newly_broken(rule: Rule, before: Database, after: Database) -> Bool {
  is_broken(rule, after.rules.keys(), after.view.links)
    and not is_broken(rule, before.rules.keys(), before.view.links)
}

// A refusal lists just the rules that would be newly broken.
spec fn is_refusal(sites: Sites, listed: Set<Rule>, before: Database, after: Database) -> Bool {
  identical(sites, after.sites)
    and every rule: Rule { listed.has(rule) == is_newly_broken(rule, before, after) }
}

// Nothing changes about which sites reach which, which rules are broken, or what a name means.
spec fn changes_only_names(before: Session, after: Session) -> Bool {
  was = before.database
  now = after.database
  identical(after.draft, before.draft)
    and is_same(now.view.links, was.view.links)
    and (every rule: Rule { now.rules.has(rule) == was.rules.has(rule) })
    and (every from: Site, to: Site {
      can_reach(now.view.links, from, to) == can_reach(was.view.links, from, to)
    })
    and not breaks_a_rule(was, now)
    and not breaks_a_rule(now, was)
    and keeps_meanings(was.sites, now.sites)
}

// What's saved and reported is that rename, and nothing else.
spec fn saves_and_reports_rename(
  before: Database,
  old_name: Name,
  new_name: Name,
  after: Database,
) -> Bool {
  (every Writer.save(commit: saved) returned _ { is_rename(before, saved, old_name, new_name) })
    and every output.report(_, number, change, outcomes, verdict) returned _ {
      is_rename(before, Commit { number, new_sites: [], change }, old_name, new_name)
        and is_report(outcomes, after.view.links, after.view.links)
        and every rule: Rule {
          not verdict.broken.has(rule) and not verdict.cleared.has(rule)
        }
    }
}

// The site has the new name, and no other site's has changed. Both names mean the site that the old
// one did. The rename is reported unless the site had that name already.
spec fn has_renamed(before: Session, old_name: Name, new_name: Name, after: Session) -> Bool {
  was = before.database.sites
  now = after.database.sites
  was.find(old_name) is some(site)
    and now.list() == with_name(was.list(), site, new_name)
    and (every name: Name {
      now.find(name) == was.find(if name == new_name { old_name } else { name })
    })
    and output.report.calls.size == Int(before.current(old_name) != new_name)
}

spec fn Session.may_rename(self, old_name: Name, new_name: Name) -> Bool {
  not @draft.has_edits()
    and @database.sites.find(old_name) is some(site)
    and (@database.sites.find(new_name) else site) == site
}
