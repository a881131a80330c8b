// Answers questions. Those that return a Bool return false for no route, or for a broken rule.
import io
import ./database { Database }
import ./history { Past }
import ./links { Links, Site, can_reach, has_no_repeats, is_applied, is_route, is_undone }
import ./output
import ./recovery { Saved }
import ./rules {
  Rule, are_broken, are_undone, broken_in, broken_over, is_verdict_of, judge, undo_rules,
}
import ./script { Question }
import ./sites { Sites, are_names_before }
import ./view { apply_to_links, is_report }

spec fn is_right_route(question: Question, sites: Sites, links: Links, found: List<Site>?) -> Bool {
  question is :route(start, end)
    and sites.find(start) is some(from)
    and sites.find(end) is some(to)
    and if found is some(route) {
      is_route(links, route, from, to)
    } else {
      not can_reach(links, from, to)
    }
}

spec fn is_right_list(question: Question, sites: Sites, links: Links, list: [Site]) -> Bool {
  has_no_repeats(list) and match question {
    :from(name) => sites.find(name) is some(from)
      and every to: Site { list.has(to) == (to != from and can_reach(links, from, to)) }
    :to(name) => sites.find(name) is some(to) and every from: Site {
      list.has(from) == (from != to and can_reach(links, from, to))
    }
    else => false
  }
}

spec fn is_answered(question: Question, is_found: Bool) -> Bool {
  match question {
    :route(_, _) => printed_once()
      and any output.route(_, found) returned _ { is_found == (found is not none) }
    :from(_) | :to(_) => printed_once() and is_found and output.site_list returned _
    :rules => printed_once()
      and any output.rule_list(_, _, broken) returned _ { is_found == broken.is_empty() }
    :pairs | :links | :status => is_found
  }
}

spec fn printed_once() -> Bool {
  io.write_stdout.calls.size == 1 and io.with_stdout never called
}

pub fn answer(database: Database, question: Question) -> Bool {
  claim before output.route(sites, found) {
    identical(sites, database.sites) and is_right_route(question, sites, database.view.links, found)
  }

  claim before output.site_list(sites, list) {
    identical(sites, database.sites) and is_right_list(question, sites, database.view.links, list)
  }

  claim before output.rule_list(sites, all, broken) {
    identical(sites, database.sites)
      and identical(all, database.rules)
      and are_broken(broken, all.keys(), database.view.links)
  }

  claim if succeeds { is_answered(question, result) }

  sites = database.sites
  view = database.view
  match question {
    :route(from, to) => {
      found = view.route(sites.number(from), sites.number(to))
      output.route(sites, found)
      return found is not none
    }
    :from(name) => output.site_list(sites, view.targets(sites.number(name)))
    :to(name) => output.site_list(sites, view.sources(sites.number(name)))
    :pairs => output.all_pairs(sites, view)
    :links => output.links(sites, view.links)
    :rules => {
      broken = broken_in(view, database.rules.keys())
      output.rule_list(sites, database.rules, broken)
      return broken.is_empty()
    }
    :status => output.status(database)
  }

  true
}

// Reads no more of the stored pairs than the question needs.
pub fn answer_from_files(saved: Saved, question: Question) -> Bool {
  claim before output.route(sites, found) {
    sites.is_same(saved.sites) and any links: Links {
      saved.has_links(links) and is_right_route(question, sites, links, found)
    }
  }

  claim before output.site_list(sites, list) {
    sites.is_same(saved.sites) and any links: Links {
      saved.has_links(links) and is_right_list(question, sites, links, list)
    }
  }

  claim before output.rule_list(sites, all, broken) {
    sites.is_same(saved.sites) and saved.has_rules(all) and any links: Links {
      saved.has_links(links) and are_broken(broken, all.keys(), links)
    }
  }

  claim if succeeds { is_answered(question, result) }

  match question {
    :route(from, to) => {
      found = saved.recover_source(saved.sites.number(from)).route(saved.sites.number(to))
      output.route(saved.sites, found)
      return found is not none
    }
    :from(name) =>
      output.site_list(saved.sites, saved.recover_source(saved.sites.number(name)).targets())
    :links => output.links(saved.sites, saved.recover_links())
    :rules => {
      all = saved.recover_rules()
      broken = broken_over(saved.recover_links(), all.keys())
      output.rule_list(saved.sites, all, broken)
      return broken.is_empty()
    }
    :to(_) | :pairs | :status => return answer(saved.recover(), question)
  }

  true
}

// Prints an earlier commit's report again, with the names that the sites had then. `sites`, `links`
// and `rules` are today's.
pub fn report(sites: Sites, take links: Links, take rules: Set<Rule>, past: Past) {
  // It prints the difference in what could be reached just before that commit and just after it,
  // and in which rules were broken.
  claim before output.report(named, number, made, outcomes, verdict) {
    are_names_before(named, past.changes[..past.changes.size - 1], sites)
      and number == past.number
      and past.changes.last() == made
      and any earlier: Links, later: Links {
        is_undone(earlier, past.changes, old links)
          and is_applied(earlier, made, later)
          and is_report(outcomes, earlier, later)
          and any left: Set<Rule> {
            are_undone(left, past.changes[..past.changes.size - 1], old rules)
              and is_verdict_of(verdict, made.rules, earlier, left, later)
          }
      }
  }

  claim never uses Stdout except [output.report]
  claim if succeeds { output.report.calls.size == 1 and output.report never failed }

  change = past.changes[past.changes.size - 1]
  since = past.changes[..past.changes.size - 1]
  links.undo(past.changes)
  spec earlier = links
  removed_broken = broken_over(links, change.rules.removed)
  outcomes = apply_to_links(change, edit links)
  added_broken = broken_over(links, change.rules.added)
  undo_rules(edit rules, since)
  verdict = judge(
    rules,
    change.rules,
    outcomes,
    removed_broken,
    added_broken,
    proof_only(earlier),
    proof_only(links),
  )

  // `before` is always right, but it copies every name. Among many sites that's slow, so today's
  // names are used as they are unless one has changed since.
  if since.any(later => later.rename is not none) {
    output.report(sites.before(since), past.number, change, outcomes, verdict, shows_work: false)
  } else {
    output.report(sites, past.number, change, outcomes, verdict, shows_work: false)
  }
}
