// The routes that submit and show corrections.
import json { Json }
import server/http { Created, Reply, Request, Response, SignedIn }
import server/verbs { Verbs }
import /src/access
import /src/books { check_room }
import /src/corrections { Correction }
import /src/expiry
import /src/journal { Batch, Memo }
import /src/judging
import /src/records
import /src/writes
import ./correction_reply { CorrectionReply, Stage, stage }
import ./filings
import ./paging { Paging }

const max_corrections = 1_000_000

pub fn add_routes(edit router: http.Router<Text>) {
  router.write("POST /clients/:client/corrections", submit)
  router.read("GET /clients/:client/corrections", list)
  router.with(
    filings.lists_amendments,
    group => group.read("GET /clients/:client/corrections/:id", show),
  )
}

data Draft is Json { reason: Memo, entries: Batch }

fn submit(caller: SignedIn<Text>, request: Request, client: Str, new: Draft) -> Response {
  writes.after_judging(request, caller, client, :sent(new.entries), (state, tx, prepared) => {
    viewer = access.for_change(state, tx, client, :keep_books)
    check_room(state.corrections.count_under(client), max_corrections)
    case = judging.confirm(state, viewer, new.entries, tx.now, prepared)
    id = tx.new_id()
    correction = Correction {
      author: viewer.member,
      submitted_at: tx.now,
      reason: new.reason,
      draft: new.entries,
    }

    records.add_correction(edit state, viewer, id, correction)
    reply = CorrectionReply(state, viewer, id, correction, tx.now)
      .with_waiting_for(() => judging.waiting_for(state, viewer, correction, case))
    Created(reply).respond()
  })
}

fn show(caller: SignedIn<Text>, request: Request, client: Str, id: Str) -> CorrectionReply {
  expiry.read(request, client, (state, now) => {
    viewer = access.for_read(state, caller, client)
    correction = records.correction(state, viewer, id)
    CorrectionReply(state, viewer, id, correction, now).with_waiting_for(() => {
      case = judging.judge(state, viewer, correction.draft, now)
      judging.waiting_for(state, viewer, correction, case)
    })
  })
}

data Summary is Json { id: Text, status: Stage, author: Text, submitted_at: Moment, reason: Text }
data CorrectionList is Json { corrections: List<Summary>, next: Text? }

// The newest comes first.
fn list(caller: SignedIn<Text>, request: Request, client: Str, wanted: Paging) -> CorrectionList {
  expiry.read(request, client, (state, now) => {
    viewer = access.for_read(state, caller, client)
    rows = state.corrections.all().under(client).reversed()
    page = rows.page(wanted.from, wanted.limit, ((_, id), stored) => {
      correction = viewer.open(stored)
      Correction { author, submitted_at, reason, .. } = correction
      Summary { id, status: stage(correction, now), author, submitted_at, reason }
    })

    CorrectionList { corrections: page.items, next: page.next }
  })
}
