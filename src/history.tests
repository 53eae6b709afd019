// A plain model of trails. It keeps a log of what was filed and posted, and works each answer out
// from that by README.md's words. Its answers are lines of text, with amounts in cents.
import ./books { Books }
import ./drawn { Sheet, said }
import ./reports { FilingId }

// `figures` are those on the books just after the event.
data Event { what: What, figures: Sheet }
type What = filed(FilingId, List<Int>) | posted(Text)

// Trails were kept from the event `trails_from` on.
pub type History { books: Books, events: List<Event> = [], trails_from: Size = 0 }

pub fn History.new(books: Books) -> History { History { books } }

pub fn History.file(edit self, id: FilingId, sent: [Int], figures: Sheet) {
  @events.push(Event { what: :filed(id, sent), figures })
}

pub fn History.post(edit self, correction: Str, figures: Sheet) {
  @events.push(Event { what: :posted(correction), figures })
}

pub fn History.upgrade(edit self) { @trails_from = @events.size }

fn History.said(self, id: FilingId, at: Int) -> List<Int> { said(@books, @events[at].figures, id) }

// The positions of the events that filed a report, with what each sent.
fn History.versions(self, id: FilingId) -> List<(Int, List<Int>)> {
  var found = List<(Int, List<Int>)>()
  for at, event in @events {
    if event.what is :filed(which, sent) and which == id { found.push((at, sent)) }
  }

  found
}

// One posting's change to one figure of a filed report.
data Change { at: Int, correction: Text, figure: Size, cents: Int }

fn History.changes(self, id: FilingId) -> List<Change> {
  var found = List<Change>()
  first = @versions(id).first() else return []
  for at in max(first.0, @trails_from)..@events.size {
    :posted(correction) = @events[at].what else continue
    for figure, after in @said(id, at) {
      cents = after - @said(id, at - 1)[figure]
      if cents != 0 { found.push(Change { at, correction, figure, cents }) }
    }
  }

  found
}

// The runs' ids sort in the order that they were submitted.
fn corrections_in(changes: [Change]) -> List<Text> {
  Set.of(changes.map(it => it.correction)).keys().sorted()
}

fn History.matched(self, id: FilingId, at: Int) -> Bool {
  @versions(id).last_where(it => it.0 <= at) is some((_, sent)) and sent == @said(id, at)
}

// The corrections that were outstanding before the event `until`.
fn History.outstanding_before(self, id: FilingId, until: Int) -> List<Text> {
  var since = 0
  for at in 0..until {
    if @matched(id, at) { since = at + 1 }
  }

  corrections_in(@changes(id).filter(it => since <= it.at < until))
}

pub fn History.outstanding(self, id: FilingId) -> List<Text> {
  @outstanding_before(id, @events.size)
}

// What each version settled.
pub fn History.settles(self, id: FilingId) -> List<List<Text>> {
  @versions(id).map(((at, _)) => if @matched(id, at) { @outstanding_before(id, at) } else { [] })
}

pub fn History.trail(self, id: FilingId) -> List<Text> {
  (versions, changes) = (@versions(id), @changes(id))
  var lines = List<Text>()
  for index, (at, sent) in versions {
    next = versions.get(index + 1)?.0
    for figure, name in @books.reports[id.report].figures {
      start = "{index + 1} {name} {sent[figure]}"
      if next is some(replaced) and replaced < @trails_from {
        lines.push(start)
        continue
      }

      unexplained = @said(id, max(at, @trails_from - 1))[figure] - sent[figure]
      end = next else @events.size - 1
      own = changes.filter(it => it.figure == figure and at < it.at <= end)
      parts = corrections_in(own).map(correction => {
        (correction, own.filter(it => it.correction == correction).sum(it => it.cents))
      })

      lines.push("{start} {unexplained} {parts} {@said(id, end)[figure]}")
    }
  }

  lines
}

// Each figure of the report that the correction changed, and by how much in all.
pub fn History.effect(self, id: FilingId, correction: Str) -> List<(Text, Int)> {
  var found = List<(Text, Int)>()
  changes = @changes(id).filter(it => it.correction == correction)
  for figure, name in @books.reports[id.report].figures {
    own = changes.filter(it => it.figure == figure)
    if not own.is_empty() { found.push((name, own.sum(it => it.cents))) }
  }

  found
}

pub fn History.has_postings_before_trails(self, correction: Str) -> Bool {
  @events[..@trails_from].any(event => event.what is :posted(id) and id == correction)
}
