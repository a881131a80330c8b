// A slow model of what the command prints. It works on names, and shares no code with the program.

type Pairs = Set<(Text, Text)>

// Each pair's rule is "require" or "forbid".
type Rules = Map<(Text, Text), Text>

// `wanted` and `wanted_rules` are what a commit would leave, and `added` has every `add` that's
// waiting. `now_called` leads from each name that has been given up to its site's name today.
pub data Model {
  links: Pairs = Set(),
  wanted: Pairs = Set(),
  added: Pairs = Set(),
  rules: Rules = Map(),
  wanted_rules: Rules = Map(),
  sites: Set<Text> = Set(),
  now_called: Map<Text, Text> = Map(),
  has_edits: Bool = false,
  commit_number: Int = 0,
  reports: List<List<Text>> = [],
}

pub fn Model.today(self, name: Text) -> Text { @now_called.get(name) else name }

pub fn Model.add(edit self, from: Text, to: Text) {
  @has_edits = true
  @wanted.add((@today(from), @today(to)))
  @added.add((from, to))
}

pub fn Model.remove(edit self, from: Text, to: Text) {
  @has_edits = true
  @wanted.swap_remove((@today(from), @today(to)))
}

pub fn Model.edit_rule(edit self, verb: Text, from: Text, to: Text) {
  @has_edits = true
  pair = (@today(from), @today(to))
  if verb == "release" { @wanted_rules.swap_remove(pair) } else { @wanted_rules[pair] = verb }
}

pub fn Model.knows(self, site: Text) -> Bool {
  @sites.has(@today(site)) or @added.any(((from, to)) => site == from or site == to)
}

pub fn Model.rollback(edit self) {
  @wanted = @links
  @wanted_rules = @rules
  @added = Set()
  @has_edits = false
}

// Joins pairs with links until nothing is new.
pub fn Model.pairs(self) -> Pairs {
  var pairs = copy @links
  loop {
    count = pairs.size
    for (from, middle) in pairs.keys() {
      for (start, to) in @links {
        if start == middle { pairs.add((from, to)) }
      }
    }

    if pairs.size == count { return pairs.filter(((from, to)) => from != to) }
  }
}

// Sorted by pair, as in "require a b".
fn Model.rule_list(self) -> List<Text> {
  @rules.keys().sorted().map(((from, to)) => "{@rules[(from, to)]} {from} {to}")
}

pub fn Model.broken_rules(self) -> List<Text> {
  pairs = @pairs()
  @rule_list().filter(rule => match rule.words().list() {
    ["require", from, to] => not pairs.has(("{from}", "{to}"))
    ["forbid", from, to] => pairs.has(("{from}", "{to}"))
    else => panic("that isn't a rule")
  })
}

fn without(all: [Text], others: [Text]) -> List<Text> { all.filter(rule => not others.has(rule)) }

// What a commit that isn't forced prints in place of its report, if anything.
pub fn Model.refusal(self) -> List<Text> {
  after = Model { links: @wanted, rules: @wanted_rules }
  without(after.broken_rules(), @broken_rules()).map(rule => "would break {rule}")
}

// Returns the report, without the counts of doubts and rebuilds, which depend on the routes.
pub fn Model.commit(edit self) -> List<Text> {
  @added = Set()
  @has_edits = false
  if @wanted == @links and @wanted_rules == @rules { return ["nothing to commit"] }

  before = copy self
  @links = @wanted
  @rules = @wanted_rules
  @commit_number += 1
  for (from, to) in @links.keys() + @rules.keys() { @sites.extend([from, to]) }

  gained = listed("gained ", @pairs().difference(before.pairs()))
  lost = listed("lost ", before.pairs().difference(@pairs()))
  broken = without(@broken_rules(), before.broken_rules()).map(rule => "broken {rule}")
  cleared = without(before.broken_rules(), @broken_rules()).map(rule => "cleared {rule}")

  added = @links.difference(before.links).size
  removed = before.links.difference(@links).size
  var counts = "links +{added} -{removed}, pairs +{gained.size} -{lost.size}"
  if @rules != before.rules {
    counts.add(", rules +{without(@rule_list(), before.rule_list()).size}")
    counts.add(" -{without(before.rule_list(), @rule_list()).size}")
  }

  report = gained + lost + broken + cleared + ["commit {@commit_number}: {counts}"]
  @reports.push(report)
  report
}

pub fn Model.rename_mistake(self, old_name: Text, new_name: Text) -> Text? {
  if @has_edits {
    return "a rename is a commit of its own, so commit or roll back the edits first"
  }

  if not @knows(old_name) { return "there's no site named {old_name}" }
  if @today(new_name) == @today(old_name) or not @knows(new_name) { return none }
  if @sites.has(new_name) { return "another site is named {new_name}" }
  "{new_name} is an earlier name of another site, {@today(new_name)}"
}

// Rewrites the name wherever it is, except in the reports so far.
pub fn Model.rename(edit self, old_name: Text, to: Text) -> List<Text> {
  from = @today(old_name)
  if from == to { return ["nothing to commit"] }

  for _, edit name in @now_called {
    if name == from { name = to }
  }

  @now_called.swap_remove(to)
  @now_called[from] = to
  @sites = Set.of(@sites.map(site => @today(site)))
  @links = Set.of(@links.map(((start, end)) => (@today(start), @today(end))))
  @rules = Map.of_pairs(@rules.map(((start, end), verb) => ((@today(start), @today(end)), verb)))
  @rollback()

  @commit_number += 1
  report: List<Text> = ["renamed {from} {to}", "commit {@commit_number}: links +0 -0, pairs +0 -0"]
  @reports.push(report)
  report
}

fn listed(prefix: Str, pairs: Pairs) -> List<Text> {
  pairs.keys().sorted().map(((from, to)) => "{prefix}{from} {to}")
}

// `exit_code` is for the question as a command of its own.
pub data Question { verb: Text, operand: Text = "", answer: List<Text>, exit_code: Int = 0 }

// Every question that has just one right answer.
pub fn Model.questions(self) -> List<Question> {
  pairs = @pairs()
  status = "commit {@commit_number}: sites {@sites.size}, links {@links.size}, pairs {pairs.size}"
  broken = @broken_rules()
  rules = @rule_list().map(rule => if broken.has(rule) { "{rule} broken" } else { rule })
  var all: List<Question> = [
    Question { verb: "rules", answer: rules, exit_code: Int(not broken.is_empty()) },
    Question { verb: "pairs", answer: listed("", pairs) },
    Question { verb: "links", answer: listed("", @links) },
    Question { verb: "status", answer: [status] },
  ]

  if @reports.last() is some(answer) { all.push(Question { verb: "report", answer }) }
  for at, answer in @reports {
    all.push(Question { verb: "report", operand: "{at + 1}", answer })
  }

  names = @sites.keys().sorted()
  for operand in names + @now_called.keys() {
    site = @today(operand)
    all.push(Question { verb: "from", operand, answer: names.filter(to => pairs.has((site, to))) })

    all.push(Question {
      verb: "to",
      operand,
      answer: names.filter(from => pairs.has((from, site))),
    })
  }

  all
}

// Whether the line is a right answer to `route`.
pub fn Model.allows_route(self, from: Text, to: Text, line: Str) -> Bool {
  if from == to { return line == from }
  if not @pairs().has((from, to)) { return line == "no route" }

  stops = line.split_text(" -> ").map(stop => "{stop}")
  stops.first() == from
    and stops.last() == to
    and every i in 1..stops.size { @links.has((stops[i - 1], stops[i])) }
}
