// Judges a draft against the client's books and open passes as they are now, and takes the steps
// that depend on that: approving it, issuing its pass, posting under that and handing it over.
import error
import server/saved_state { Tx }
import ./access { Viewer }
import ./clients { Role }
import ./corrections { Approval, Correction, Panel }
import ./impact { Disturbance, Outcome, Standing, max_open_passes }
import ./journal { Batch, Posted, Posting }
import ./older_data
import ./passes
import ./records
import ./state { State }

// `passes` has what each open pass may still post, and `open_ids` has their corrections' ids.
pub data Facts {
  standing: Standing,
  draft: List<Posting>,
  passes: List<List<Posting>>,
  open_ids: List<Text>,
}

spec fn has_unclosed_pass(state: State, viewer: Viewer, id: Str) -> Bool {
  state.corrections.row((viewer.client_id(), id)) is some(stored)
    and viewer.sees(stored) is some(it)
    and it.status is :issued(grant)
    and grant.pass.closure is none
}

pub fn facts(state: State, viewer: Viewer, draft: Batch, now: Moment) -> Facts {
  claim if succeeds {
    result.standing == records.standing(state, viewer)
      and journal.postings(result.standing.books, draft) returns postings
      and result.draft == postings
  }

  claim if succeeds {
    open = records.open_passes(state, viewer, now)
    result.passes.size == open.size and result.open_ids.size == open.size and every at, it in open {
      result.open_ids[at] == it.0
        and it.1.remaining(result.standing.books) returns left
        and result.passes[at] == left
    }
  }

  claim if succeeds {
    every id in result.open_ids { has_unclosed_pass(state, viewer, id) }
  }

  standing = records.standing(state, viewer)
  postings = journal.postings(standing.books, draft)
  if not postings.all(posting => standing.books.is_closed(posting.period)) {
    fail error.conflict("an entry in an open period needs no pass", code: "period_open")
  }

  open = records.open_passes(state, viewer, now)
  Facts {
    draft: postings,
    passes: open.map(((_, pass)) => pass.remaining(standing.books)),
    open_ids: open.map(((id, _)) => id),
    standing,
  }
}

pub fn Facts.outcomes(self) -> List<Outcome> { impact.outcomes(@standing, @draft, @passes) }

fn Facts.are_judged_as(self, other: Facts) -> Bool {
  @draft == other.draft and @passes == other.passes and @standing == other.standing
}

pub type Case { pub readonly facts: Facts, pub readonly found: List<Disturbance> }
  // So an answer that was prepared earlier is never stale.
  claim impact.outcomes(@facts.standing, @facts.draft, @facts.passes) returns tried
    and @found == impact.disturbances(@facts.standing.filings, tried)

pub fn judge(state: State, viewer: Viewer, draft: Batch, now: Moment) -> Case {
  claim if succeeds {
    facts(state, viewer, draft, now) returns current and result.facts == current
  }

  current = facts(state, viewer, draft, now)
  Case { found: impact.disturbances(current.standing.filings, current.outcomes()), facts: current }
}

// A refusal is left to the change, which may be a repeat of one that succeeded.
pub type Prepared = judged(Case) | refused(error.Error)

// Returns the answer in `prepared`, unless something that it depends on has changed.
pub fn confirm(
  state: State,
  viewer: Viewer,
  draft: Batch,
  now: Moment,
  prepared: Prepared,
) -> Case {
  claim if succeeds {
    facts(state, viewer, draft, now) returns current and result.facts == current
  }

  claim if succeeds {
    every id in result.facts.open_ids { has_unclosed_pass(state, viewer, id) }
  }

  current = facts(state, viewer, draft, now)
  match prepared {
    :judged(earlier) if current.are_judged_as(earlier.facts) => Case {
      facts: current,
      found: earlier.found,
    }
    :judged(_) =>
      fail error.conflict("the books keep changing, so try again", code: "books_changed")
    :refused(failure) => fail failure
  }
}

fn panel(state: State, viewer: Viewer, case: Case) -> Panel {
  claim if succeeds { identical(result.client, viewer.client) }
  claim every member: Text {
    if succeeds {
      result.co_authors.has(member) == any position, id in case.facts.open_ids {
        (any it in case.found { it.combined_with.has(position) })
          and records.correction(state, viewer, id) returns other
          and other.is_own_spec(member)
      }
    }
  }

  var co_authors = List<Text>()
  for position, id in case.facts.open_ids {
    if case.found.any(it => it.combined_with.has(position)) {
      other = records.correction(state, viewer, id)
      co_authors.push(other.author)
      co_authors.push(other.submitter())
    }
  }

  Panel { client: viewer.client, co_authors }
}

// The roles whose approval a pending correction still needs. `case` is its draft's.
pub fn waiting_for(state: State, viewer: Viewer, correction: Correction, case: Case) -> List<Role> {
  correction.waiting_for(panel(state, viewer, case), case.facts.standing.books, case.found)
}

spec fn has_moved_forward(state: State, earlier: State, viewer: Viewer, now: Moment) -> Bool {
  every key: (Text, Text) {
    identical(state.corrections.row(key), earlier.corrections.row(key))
      or (state.corrections.row(key) is some(stored)
        and viewer.sees(stored) is some(later)
        and earlier.corrections.row(key) is some(stored_before)
        and viewer.sees(stored_before) is some(was)
        and later.author == was.author
        and later.follows_spec(was, viewer.member, now))
  }
}

// `stamp` is of the impact that the approver looked at. Returns the case that they've approved.
pub fn approve(
  edit state: State,
  viewer: Viewer,
  id: Str,
  stamp: Str,
  now: Moment,
  prepared: Prepared,
) -> Case {
  claim before Correction.approve(correction, who, member, _, found, _) {
    member == viewer.member
      and stamp == corrections.stamp(found)
      and confirm(old state, viewer, correction.draft, now, prepared) returns judged
      and judged.found == found
      and panel(old state, viewer, judged) returns current
      and identical(who, current)
  }

  claim if succeeds { has_moved_forward(state, old state, viewer, now) }

  var correction = records.correction(state, viewer, id)
  correction.check_pending()
  case = confirm(state, viewer, correction.draft, now, prepared)
  if stamp != corrections.stamp(case.found) {
    fail error.conflict("the impact has changed, so look at it again", code: "impact_changed")
  }

  correction.approve(
    panel(state, viewer, case),
    viewer.member,
    case.facts.standing.books,
    case.found,
    now,
  )
  records.save_correction(edit state, viewer, id, correction)
  case
}

// The draft is judged again here, since the books may have moved on since it was approved.
pub fn issue(edit state: State, viewer: Viewer, id: Str, now: Moment, prepared: Prepared) {
  claim before Correction.issue(correction, who, books, found, at) {
    at == now
      and viewer.member == correction.author
      and confirm(old state, viewer, correction.draft, now, prepared) returns judged
      and books == judged.facts.standing.books
      and found == judged.found
      and panel(old state, viewer, judged) returns current
      and identical(who, current)
  }

  // Another pass is only cleared for shifts that this one has just been approved for, and is told
  // by whom.
  claim before Correction.clear(_, approved, approvals) {
    any Correction.issue(issued, _, _, found, _) returned _ {
      approvals == issued.approvals and every it in approved { found.has(it) }
    }
  }

  claim if succeeds { has_moved_forward(state, old state, viewer, now) }

  var correction = records.correction(state, viewer, id)
  viewer.permit_author(correction)
  correction.check_pending()
  case = confirm(state, viewer, correction.draft, now, prepared)

  // A pass that has expired keeps its place until that's recorded, in case the clock is set back.
  if state.corrections.count_by(it => it.unclosed, viewer.client_id()) >= max_open_passes {
    fail error.conflict("a client may have {max_open_passes} passes open", code: "over_quota")
  }

  correction.issue(panel(state, viewer, case), case.facts.standing.books, case.found, now)
  clear_open_passes(edit state, viewer, case, correction.approvals, now)
  records.save_correction(edit state, viewer, id, correction)
}

// The combined effect has now been approved, so the passes may be used in any order.
fn clear_open_passes(
  edit state: State,
  viewer: Viewer,
  case: Case,
  approvals: [Approval],
  now: Moment,
) {
  proved require every id in case.facts.open_ids { has_unclosed_pass(state, viewer, id) }
  claim has_moved_forward(state, old state, viewer, now)
  claim state.is_kept_outside(old state, viewer.client_id())

  // Each pass is cleared for just the shifts that it has a part in.
  claim before Correction.clear(_, approved, given) {
    given == approvals
      and approved == case.found.filter(it => it.combined_with.has(Correction.clear.calls.size))
  }

  for position, id in case.facts.open_ids {
    invariant Correction.clear.calls.size == position
    invariant has_moved_forward(state, old state, viewer, now)

    // Whether or not this loop has saved the row already, its pass is the open one that it was.
    var other = records.correction(state, viewer, id)
    prove (old state).corrections.row((viewer.client_id(), id)) is some(stored)
      and viewer.sees(stored) is some(was)
      and other.author == was.author
      and other.follows_spec(was, viewer.member, now)
    other.clear(case.found.filter(it => it.combined_with.has(position)), approvals)
    records.save_correction(edit state, viewer, id, other)
  }
}

pub fn post(edit state: State, edit tx: Tx, viewer: Viewer, id: Str, entries: Batch) {
  // An entry is only posted once it has been admitted, on the books and filings that are stored.
  claim before Correction.admit(correction, asked, standing, at) {
    identical(correction, records.correction(old state, viewer, id))
      and viewer.member == correction.author
      and asked == entries
      and standing == records.standing(old state, viewer)
      and at == (old tx).now
  }

  claim before records.post(_, _, _, _, posted) {
    Correction.admit returned _ and entries.get(records.post.calls.size) == some(posted.entry)
  }

  claim if succeeds { records.post.calls.size == entries.size }

  // Every filed report's trail is given the figures by which the entries were admitted.
  claim before records.add_to_trails(_, _, whose, filings, given) {
    whose == id
      and any Correction.admit(_, _, standing, _) returned admitted {
        given == admitted and filings == standing.filings
      }
  }

  claim if succeeds { records.add_to_trails.calls.size == 1 }

  var correction = records.correction(state, viewer, id)
  viewer.permit_author(correction)
  standing = records.standing(state, viewer)
  spec earlier = correction
  figures = correction.admit(entries, standing, tx.now)
  prove earlier.status is :issued(grant)
      and every entry in entries { grant.pass.has_room_for([entry], tx.now) } by {
    if earlier.status is :issued(grant) { passes.room_for_each(grant.pass, entries, tx.now) }
  }

  records.save_correction(edit state, viewer, id, correction)
  for entry in entries {
    invariant every key: (Text, Int, Text) {
      identical(state.entries.row(key), (old state).entries.row(key))
        or (state.entries.row(key) is some(stored)
          and viewer.sees(stored) is some(added)
          and entries.has(added.entry)
          and added.by == viewer.member
          and added.correction == some(id)
          and standing.books.period_on(added.entry.date) is some(dated)
          and dated == key.1)
    }

    invariant state.is_kept_outside(old state, viewer.client_id())

    posted = Posted { entry, by: viewer.member, at: tx.now, correction: id }
    records.post(edit state, viewer, standing.books, tx.new_id(), posted)
  }

  records.add_to_trails(edit state, viewer, id, standing.filings, figures)
}

pub fn hand_over(edit state: State, viewer: Viewer, id: Str, to: Str, now: Moment) {
  claim before Correction.hand_over(correction, client, recipient, member, at, _) {
    identical(correction, records.correction(old state, viewer, id))
      and identical(client, viewer.client)
      and recipient == to
      and member == viewer.member
      and at == now
      and (member == correction.author or client.has_role(member, :controller))
  }

  var correction = records.correction(state, viewer, id)
  viewer.permit_author_or(:hand_over, correction)
  correction.hand_over(viewer.client, to, viewer.member, now, grant => {
    older_data.may_have_approved_later(state, viewer, grant, to)
  })

  records.save_correction(edit state, viewer, id, correction)
}
