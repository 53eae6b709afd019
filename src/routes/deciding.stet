// The routes that approve or decline a draft.
import json { Json }
import server/http { Request, Response, SignedIn }
import server/verbs { Verbs }
import /src/access
import /src/corrections { Decline }
import /src/journal { Memo }
import /src/judging
import /src/records
import ./drafts

pub fn add_routes(edit router: http.Router<Text>) {
  router.write("POST /clients/:client/corrections/:id/approve", approve)
  router.write("POST /clients/:client/corrections/:id/decline", decline)
}

data Seen is Json { stamp: Text }

fn approve(caller: SignedIn<Text>, request: Request, client: Str, id: Str, seen: Seen) -> Response {
  judging.write(
    request,
    caller,
    client,
    (state, viewer) => records.pending_draft(state, viewer, id),
    (state, tx, prepared) => {
      viewer = access.for_change(state, tx, client, :approve)
      case = judging.approve(edit state, viewer, id, seen.stamp, tx.now, prepared)
      correction = records.correction(state, viewer, id)
      http.json_of(200, drafts.pending_reply(state, viewer, id, correction, case, tx.now))
    },
  )
}

data Why is Json { reason: Memo }

// An approver rejects a draft this way, and its author withdraws it.
fn decline(caller: SignedIn<Text>, request: Request, client: Str, id: Str, why: Why) -> Response {
  access.write(request, caller, client, (state, tx) => {
    viewer = access.for_change(state, tx, client, :take_part)
    var correction = records.correction(state, viewer, id)
    viewer.permit_author_or(:approve, correction)
    correction.decline(Decline { by: viewer.member, at: tx.now, reason: why.reason })
    records.save_correction(edit state, viewer, id, correction)
    http.json_of(200, drafts.decided_reply(state, viewer, id, correction, tx.now))
  })
}
