// The routes that submit and show corrections.
import error
import json { Json }
import server/http { Created, Reply, Request, Response, SignedIn }
import server/verbs { Verbs }
import /src/access { Viewer }
import /src/books { check_room }
import /src/clients { Role }
import /src/corrections { Correction }
import /src/journal { Batch, Entry, Memo }
import /src/judging { Case }
import /src/records
import /src/state { State, database }
import ./paging { Paging }

const max_corrections = 1_000_000

pub fn add_routes(edit router: http.Router<Text>) {
  router.write("POST /clients/:client/corrections", submit)
  router.read("GET /clients/:client/corrections", list)
  router.read("GET /clients/:client/corrections/:id", show)
}

pub type Stage = pending | declined

fn stage(correction: Correction) -> Stage {
  match correction.status {
    :pending => :pending
    :declined(_) => :declined
  }
}

pub data ApprovalReply is Json { role: Role, by: Text, at: Moment }
pub data DeclineReply is Json { by: Text, at: Moment, reason: Text }

// Each optional field is only there at some stages.
pub data CorrectionReply is Json {
  id: Text,
  status: Stage,
  author: Text,
  submitted_at: Moment,
  reason: Text,
  entries: List<Entry>,
  approvals: List<ApprovalReply>,
  waiting_for: List<Role>? = none,
  declined: DeclineReply? = none,
}

fn common_reply(id: Str, correction: Correction) -> CorrectionReply {
  CorrectionReply {
    id,
    status: stage(correction),
    author: correction.author,
    submitted_at: correction.submitted_at,
    reason: correction.reason,
    entries: correction.draft,
    approvals: correction.approvals.map(it => ApprovalReply {
      role: it.role,
      by: it.by,
      at: it.at,
    }),
  }
}

pub fn pending_reply(
  viewer: Viewer,
  id: Str,
  correction: Correction,
  case: Case,
) -> CorrectionReply {
  waiting_for = correction.waiting_for(viewer.client, case.standing.books, case.found)
  CorrectionReply { ..common_reply(id, correction), waiting_for }
}

pub fn reply(state: State, viewer: Viewer, id: Str, correction: Correction) -> CorrectionReply {
  match correction.status {
    :pending => pending_reply(viewer, id, correction, judging.judge(state, viewer, correction))
    :declined(it) => CorrectionReply {
      ..common_reply(id, correction),
      declined: DeclineReply { by: it.by, at: it.at, reason: it.reason },
    }
  }
}

data Draft is Json { reason: Memo, entries: Batch }

fn submit(caller: SignedIn<Text>, request: Request, client: Str, new: Draft) -> Response {
  database.write(request, caller, (state, tx) => {
    viewer = access.for_change(state, tx, client, :keep_books)
    check_room(state.corrections.count_under(client), max_corrections)
    books = records.books(state, viewer)
    if not journal.postings(books, new.entries).all(posting => books.is_closed(posting.period)) {
      fail error.conflict("an entry in an open period needs no pass", code: "period_open")
    }

    id = tx.new_id()
    correction = Correction {
      author: viewer.member,
      submitted_at: tx.now,
      reason: new.reason,
      draft: new.entries,
    }

    records.save_correction(edit state, viewer, id, correction)
    Created(reply(state, viewer, id, correction)).respond()
  })
}

fn show(caller: SignedIn<Text>, request: Request, client: Str, id: Str) -> CorrectionReply {
  database.read(request, state => {
    viewer = access.for_read(state, caller, client)
    reply(state, viewer, id, records.correction(state, viewer, id))
  })
}

data Summary is Json { id: Text, status: Stage, author: Text, submitted_at: Moment, reason: Text }
data CorrectionList is Json { corrections: List<Summary>, next: Text? }

// The newest comes first.
fn list(caller: SignedIn<Text>, request: Request, client: Str, wanted: Paging) -> CorrectionList {
  database.read(request, state => {
    viewer = access.for_read(state, caller, client)
    rows = state.corrections.all().under(client).reversed()
    page = rows.page(wanted.from, wanted.limit, ((_, id), stored) => {
      correction = viewer.open(stored)
      Correction { author, submitted_at, reason, .. } = correction
      Summary { id, status: stage(correction), author, submitted_at, reason }
    })

    CorrectionList { corrections: page.items, next: page.next }
  })
}
