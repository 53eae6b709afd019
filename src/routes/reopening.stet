// The routes that issue a pass, post entries under it, and close it.
import json { Json }
import server/http { Created, Reply, Request, Response, SignedIn }
import server/verbs { Verbs }
import /src/access
import /src/journal { Batch }
import /src/judging
import /src/records
import /src/writes
import ./correction_reply { CorrectionReply }
import ./filings

pub fn add_routes(edit router: http.Router<Text>) {
  router.write("POST /clients/:client/corrections/:id/pass", issue)
  router.with(filings.lists_amendments, group => {
    group.write("POST /clients/:client/corrections/:id/entries", post)
    group.write("POST /clients/:client/corrections/:id/close", close)
  })
}

fn issue(caller: SignedIn<Text>, request: Request, client: Str, id: Str) -> Response {
  writes.after_judging(request, caller, client, :saved(id), (state, tx, prepared) => {
    viewer = access.for_change(state, tx, client, :keep_books)
    judging.issue(edit state, viewer, id, tx.now, prepared)
    correction = records.correction(state, viewer, id)
    Created(CorrectionReply(state, viewer, id, correction, tx.now)).respond()
  })
}

data Entries is Json { entries: Batch }

fn post(caller: SignedIn<Text>, request: Request, client: Str, id: Str, new: Entries) -> Response {
  writes.to_client(request, caller, client, (state, tx) => {
    viewer = access.for_change(state, tx, client, :keep_books)
    judging.post(edit state, edit tx, viewer, id, new.entries)
    correction = records.correction(state, viewer, id)
    Created(CorrectionReply(state, viewer, id, correction, tx.now)).respond()
  })
}

fn close(caller: SignedIn<Text>, request: Request, client: Str, id: Str) -> Response {
  writes.to_client(request, caller, client, (state, tx) => {
    viewer = access.for_change(state, tx, client, :take_part)
    var correction = records.correction(state, viewer, id)
    viewer.permit_author_or(:approve, correction)
    correction.close(viewer.member, tx.now)
    records.save_correction(edit state, viewer, id, correction)
    http.json_of(200, CorrectionReply(state, viewer, id, correction, tx.now))
  })
}
