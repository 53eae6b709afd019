// What's only there for data that an earlier release wrote. This lists all of it, by the feature
// that the data is older than, and has the code that can be kept apart from the normal path.
// README.md says what a user sees, under "Data from earlier releases".
//
// - Fingerprints: a stored reply may have none. See `client_created`.
// - Hand-overs: a pass has no `later_approvers`, and never gets any. See `may_have_approved_later`.
// - Trails: a version has no snapshot, which routes/trail.stet allows for, and so settles nothing.
//   A pass may have postings that are in no trail, and then its `to_amend` is the client's whole
//   list. See `Grant.has_postings_before_trails`.
// - The limit of 371 days: a period may be longer, so only new ones are checked.
// - `Client.founder`: it's "", so the client counts against nobody's quota.
// - `Grant.own`: it's empty, which reads as a shift of 0 for each report.
import json { Json }
import server/http { Response }
import ./access { Viewer }
import ./corrections { Correction, Grant }
import ./state { State }

data NewClient is Json { id: Text }

// The id of the client that a stored reply to `POST /clients` is about. This is needed for a day
// after the upgrade to fingerprints, which is as long as a reply is kept.
pub fn client_created(reply: Response) -> Text {
  stored = reply.bytes()?.utf8() else panic("a stored reply is JSON")
  (json.try_decode<NewClient>(stored) else panic("this route's reply is a client")).id
}

// Whether the member may have approved a later pass that was combined with this one. It looks
// through all of the client's corrections, but is needed only for an hour after the upgrade to
// hand-overs, which is as long as a pass is open.
pub fn may_have_approved_later(state: State, viewer: Viewer, grant: Grant, member: Str) -> Bool {
  state.corrections.all().under(viewer.client_id()).any(row => {
    stored = row.value()
    other = viewer.open(stored)
    may_have_cleared(other, grant) and other.approvals.any(approval => approval.by == member)
  })
}

// Whether this correction's pass may have raised the earlier one's limits as it was issued. That
// leaves each limit that they share at no less than this pass's own shift.
fn may_have_cleared(correction: Correction, earlier: Grant) -> Bool {
  correction.status is :issued(grant)
    and grant.pass.expires_at >= earlier.pass.expires_at
    and grant.own.any((id, shift) => earlier.cleared.get(id) is some(limit) and limit >= shift)
}
