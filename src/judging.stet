// Judges a stored correction against the client's books and open passes as they are now.
import error
import ./access { Viewer }
import ./corrections { Correction }
import ./impact { Disturbance, Outcome, Standing, max_open_passes }
import ./journal { Posting }
import ./records
import ./state { State }

// `open_ids` has the corrections whose passes are open, in the order that `combined_with` counts.
pub data Case {
  standing: Standing,
  draft: List<Posting>,
  open_ids: List<Text>,
  tried: List<Outcome>,
  found: List<Disturbance>,
}

// Fails unless the correction is pending.
pub fn judge(state: State, viewer: Viewer, correction: Correction, now: Moment) -> Case {
  correction.check_pending()
  standing = records.standing(state, viewer)
  draft = journal.postings(standing.books, correction.draft)
  open = records.open_passes(state, viewer, now)
  tried = impact.outcomes(standing, draft, open.map(((_, pass)) => pass.remaining(standing.books)))
  found = impact.disturbances(standing.filings, tried)
  Case { standing, draft, open_ids: open.map(((id, _)) => id), tried, found }
}

// The draft is judged again here, since the books may have moved on since it was approved.
pub fn issue(edit state: State, viewer: Viewer, edit correction: Correction, now: Moment) {
  case = judge(state, viewer, correction, now)

  // A pass that has expired keeps its place until that's recorded, in case the clock is set back.
  if state.corrections.count_by(it => it.unclosed, viewer.client_id()) >= max_open_passes {
    fail error.conflict("a client may have {max_open_passes} passes open", code: "over_quota")
  }

  correction.issue(viewer.client, case.standing.books, case.found, now)

  // The combined effect has now been approved, so the passes may be used in any order.
  for position, id in case.open_ids {
    var other = records.correction(state, viewer, id)
    other.clear(case.found.filter(it => it.combined_with.has(position)))
    records.save_correction(edit state, viewer, id, other)
  }
}
