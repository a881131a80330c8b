// A slow model of what the command prints. It works on names, and shares no code with the program.

type Pairs = Set<(Text, Text)>

// `wanted` is what `links` would be after a commit, and `added` has every `add` that's waiting.
pub data Model {
  links: Pairs = Set(),
  wanted: Pairs = Set(),
  added: Pairs = Set(),
  sites: Set<Text> = Set(),
  commit_number: Int = 0,
  reports: List<List<Text>> = [],
}

pub fn Model.add(edit self, from: Text, to: Text) {
  @wanted.add((from, to))
  @added.add((from, to))
}

pub fn Model.knows(self, site: Text) -> Bool {
  @sites.has(site) or @added.any(((from, to)) => site == from or site == to)
}

pub fn Model.rollback(edit self) {
  @wanted = @links
  @added = Set()
}

// Joins pairs with links until nothing is new.
pub fn Model.pairs(self) -> Pairs {
  var pairs = copy @links
  loop {
    count = pairs.size
    for (from, middle) in pairs.keys() {
      for (start, to) in @links {
        if start == middle { pairs.add((from, to)) }
      }
    }

    if pairs.size == count { return pairs.filter(((from, to)) => from != to) }
  }
}

// Returns the report, without the counts of doubts and rebuilds, which depend on the routes.
pub fn Model.commit(edit self) -> List<Text> {
  @added = Set()
  if @wanted == @links { return ["nothing to commit"] }

  added = @wanted.difference(@links).size
  removed = @links.difference(@wanted).size
  before = @pairs()
  @links = @wanted
  @commit_number += 1
  for (from, to) in @links { @sites.extend([from, to]) }

  gained = listed("gained ", @pairs().difference(before))
  lost = listed("lost ", before.difference(@pairs()))
  counts = "links +{added} -{removed}, pairs +{gained.size} -{lost.size}"
  report = gained + lost + ["commit {@commit_number}: {counts}"]
  @reports.push(report)
  report
}

fn listed(prefix: Str, pairs: Pairs) -> List<Text> {
  pairs.keys().sorted().map(((from, to)) => "{prefix}{from} {to}")
}

pub data Question { verb: Text, operand: Text = "", answer: List<Text> }

// Every question that has just one right answer.
pub fn Model.questions(self) -> List<Question> {
  pairs = @pairs()
  status = "commit {@commit_number}: sites {@sites.size}, links {@links.size}, pairs {pairs.size}"
  var all: List<Question> = [
    Question { verb: "pairs", answer: listed("", pairs) },
    Question { verb: "links", answer: listed("", @links) },
    Question { verb: "status", answer: [status] },
  ]

  if @reports.last() is some(answer) { all.push(Question { verb: "report", answer }) }
  for at, answer in @reports {
    all.push(Question { verb: "report", operand: "{at + 1}", answer })
  }

  names = @sites.keys().sorted()
  for site in names {
    all.push(Question {
      verb: "from",
      operand: site,
      answer: names.filter(to => pairs.has((site, to))),
    })

    all.push(Question {
      verb: "to",
      operand: site,
      answer: names.filter(from => pairs.has((from, site))),
    })
  }

  all
}

// Whether the line is a right answer to `route`.
pub fn Model.allows_route(self, from: Text, to: Text, line: Str) -> Bool {
  if from == to { return line == from }
  if not @pairs().has((from, to)) { return line == "no route" }

  stops = line.split_text(" -> ").map(stop => "{stop}")
  stops.first() == from
    and stops.last() == to
    and every i in 1..stops.size { @links.has((stops[i - 1], stops[i])) }
}
