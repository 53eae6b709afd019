// Judges a stored correction against the client's books as they are now.
import ./access { Viewer }
import ./corrections { Correction }
import ./impact { Disturbance, Outcome, Standing }
import ./journal { Posting }
import ./records
import ./state { State }

pub data Case {
  standing: Standing,
  draft: List<Posting>,
  tried: List<Outcome>,
  found: List<Disturbance>,
}

// Fails unless the correction is pending.
pub fn judge(state: State, viewer: Viewer, correction: Correction) -> Case {
  correction.check_pending()
  standing = records.standing(state, viewer)
  draft = journal.postings(standing.books, correction.draft)
  tried = impact.outcomes(standing, draft, [])
  found = impact.disturbances(standing.filings, tried)
  Case { standing, draft, tried, found }
}
