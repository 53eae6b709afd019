// The routes that approve or decline a draft, or hand a correction over.
import json { Json }
import server/http { Request, Response, SignedIn }
import server/verbs { Verbs }
import /src/access
import /src/corrections { Decline }
import /src/journal { Memo }
import /src/judging
import /src/records
import /src/writes
import ./correction_reply { CorrectionReply }
import ./filings

pub fn add_routes(edit router: http.Router<Text>) {
  router.write("POST /clients/:client/corrections/:id/approve", approve)
  router.write("POST /clients/:client/corrections/:id/decline", decline)

  // An open pass's `disturbed` can be as long as a list of amendments.
  router.with(
    filings.lists_amendments,
    group => group.write("POST /clients/:client/corrections/:id/hand-over", hand_over),
  )
}

data Seen is Json { stamp: Text }

fn approve(caller: SignedIn<Text>, request: Request, client: Str, id: Str, seen: Seen) -> Response {
  writes.after_judging(request, caller, client, :saved(id), (state, tx, prepared) => {
    viewer = access.for_change(state, tx, client, :approve)
    case = judging.approve(edit state, viewer, id, seen.stamp, tx.now, prepared)
    correction = records.correction(state, viewer, id)
    reply = CorrectionReply(state, viewer, id, correction, tx.now)
      .with_waiting_for(() => judging.waiting_for(state, viewer, correction, case))
    http.json_of(200, reply)
  })
}

data Why is Json { reason: Memo }

// An approver rejects a draft this way, and its author withdraws it.
fn decline(caller: SignedIn<Text>, request: Request, client: Str, id: Str, why: Why) -> Response {
  writes.to_client(request, caller, client, (state, tx) => {
    viewer = access.for_change(state, tx, client, :take_part)
    var correction = records.correction(state, viewer, id)
    viewer.permit_author_or(:approve, correction)
    correction.decline(Decline { by: viewer.member, at: tx.now, reason: why.reason })
    records.save_correction(edit state, viewer, id, correction)
    http.json_of(200, CorrectionReply(state, viewer, id, correction, tx.now))
  })
}

data Colleague is Json { to: Text }

// A draft is only judged here for its reply's `waiting_for`.
fn hand_over(
  caller: SignedIn<Text>,
  request: Request,
  client: Str,
  id: Str,
  new: Colleague,
) -> Response {
  writes.after_judging(request, caller, client, :saved(id), (state, tx, prepared) => {
    viewer = access.for_change(state, tx, client, :take_part)
    judging.hand_over(edit state, viewer, id, new.to, tx.now)
    correction = records.correction(state, viewer, id)
    reply = CorrectionReply(state, viewer, id, correction, tx.now).with_waiting_for(() => {
      case = judging.confirm(state, viewer, correction.draft, tx.now, prepared)
      judging.waiting_for(state, viewer, correction, case)
    })

    http.json_of(200, reply)
  })
}
