// The routes that submit and show corrections.
import json { Json }
import time { Date }
import server/http { Created, Reply, Request, Response, SignedIn }
import server/verbs { Verbs }
import /src/access { Viewer }
import /src/books { Books, Code, check_room }
import /src/clients { Role }
import /src/corrections { Correction, Grant }
import /src/expiry
import /src/journal { Batch, Entry, Memo, Side }
import /src/judging { Case }
import /src/money { Money }
import /src/passes { Ending, Slot }
import /src/records
import /src/state { State, database }
import /src/trails { Effect }
import /src/writes
import ./filings { Amendment }
import ./paging { Paging }

const max_corrections = 1_000_000

pub fn add_routes(edit router: http.Router<Text>) {
  router.write("POST /clients/:client/corrections", submit)
  router.read("GET /clients/:client/corrections", list)
  router.with(
    filings.lists_amendments,
    group => group.read("GET /clients/:client/corrections/:id", show),
  )
}

pub type Stage = pending | declined | open | closed

fn stage(correction: Correction, now: Moment) -> Stage {
  match correction.status {
    :pending => :pending
    :declined(_) => :declined
    :issued(grant) => if grant.pass.is_open(now) { :open } else { :closed }
  }
}

pub data ApprovalReply is Json { role: Role, by: Text, at: Moment }
pub data DeclineReply is Json { by: Text, at: Moment, reason: Text }
pub data HandOverReply is Json { from: Text, to: Text, by: Text, at: Moment }

pub data AllowanceReply is Json { date: Date, account: Code, side: Side, limit: Money, used: Money }
pub data EndReply is Json { how: Ending, at: Moment, by: Text? }

pub data ClearedReply is Json { report: Code, period: Code, shift: Money }

pub data PassReply is Json {
  allowances: List<AllowanceReply>,
  total: Money,
  spent: Money,
  cleared: List<ClearedReply>,
  expires_at: Moment,
  ended: EndReply?,
}

fn pass_reply(books: Books, grant: Grant, now: Moment) -> PassReply {
  pass = grant.pass
  PassReply {
    allowances: pass.allowances.map(it => {
      Slot { date, account, side } = it.slot
      AllowanceReply { date, account, side, limit: it.limit, used: it.used }
    }),
    total: pass.total,
    spent: pass.spent,
    cleared: grant.cleared.map((id, shift) => {
      ClearedReply {
        report: books.reports[id.report].name,
        period: books.periods[id.period].name,
        shift,
      }
    }),
    expires_at: pass.expires_at,
    ended: pass.ending(now).map(it => EndReply { how: it.ending, at: it.at, by: it.by }),
  }
}

pub data ChangeReply is Json { figure: Code, change: Money }

pub data EffectReply is Json {
  report: Code,
  period: Code,
  outstanding: Bool,
  changes: List<ChangeReply>,
}

fn effect_reply(books: Books, effect: Effect) -> EffectReply {
  report = books.reports[effect.id.report]
  var changes = List<ChangeReply>()
  for at, figure in report.figures {
    if effect.changes[at] is some(change) { changes.push(ChangeReply { figure, change }) }
  }

  EffectReply {
    report: report.name,
    period: books.periods[effect.id.period].name,
    outstanding: effect.is_outstanding,
    changes,
  }
}

// Each optional field is only there at some stages.
pub data CorrectionReply is Json {
  id: Text,
  status: Stage,
  author: Text,
  submitted_at: Moment,
  reason: Text,
  entries: List<Entry>,
  approvals: List<ApprovalReply>,
  hand_overs: List<HandOverReply>,
  waiting_for: List<Role>? = none,
  declined: DeclineReply? = none,
  pass: PassReply? = none,
  disturbed: List<EffectReply>? = none,
  to_amend: List<Amendment>? = none,
}

fn common_reply(id: Str, correction: Correction, now: Moment) -> CorrectionReply {
  CorrectionReply {
    id,
    status: stage(correction, now),
    author: correction.author,
    submitted_at: correction.submitted_at,
    reason: correction.reason,
    entries: correction.draft,
    approvals: correction.approvals.map(it => ApprovalReply {
      role: it.role,
      by: it.by,
      at: it.at,
    }),
    hand_overs: correction.hand_overs.map(it => HandOverReply {
      from: it.from,
      to: it.to,
      by: it.by,
      at: it.at,
    }),
  }
}

pub fn pending_reply(
  state: State,
  viewer: Viewer,
  id: Str,
  correction: Correction,
  case: Case,
  now: Moment,
) -> CorrectionReply {
  panel = judging.panel(state, viewer, case)
  waiting_for = correction.waiting_for(panel, case.facts.standing.books, case.found)
  CorrectionReply { ..common_reply(id, correction, now), waiting_for }
}

pub fn decided_reply(
  state: State,
  viewer: Viewer,
  id: Str,
  correction: Correction,
  now: Moment,
) -> CorrectionReply {
  match correction.status {
    :pending => panic("this correction has been decided")
    :declined(it) => CorrectionReply {
      ..common_reply(id, correction, now),
      declined: DeclineReply { by: it.by, at: it.at, reason: it.reason },
    }
    :issued(grant) => {
      books = records.books(state, viewer)
      effects = records.effects(state, viewer, id)
      CorrectionReply {
        ..common_reply(id, correction, now),
        pass: pass_reply(books, grant, now),
        disturbed: effects.map(effect => effect_reply(books, effect)),
        to_amend: if grant.pass.is_open(now) {
          none
        } else if grant.has_untraced_postings() {
          filings.amendments(state, viewer)
        } else {
          filings.to_amend(state, viewer, effects)
        },
      }
    }
  }
}

data Draft is Json { reason: Memo, entries: Batch }

fn submit(caller: SignedIn<Text>, request: Request, client: Str, new: Draft) -> Response {
  writes.after_judging(request, caller, client, :sent(new.entries), (state, tx, prepared) => {
    viewer = access.for_change(state, tx, client, :keep_books)
    check_room(state.corrections.count_under(client), max_corrections)
    case = judging.confirm(state, viewer, new.entries, tx.now, prepared)
    id = tx.new_id()
    correction = Correction {
      author: viewer.member,
      submitted_at: tx.now,
      reason: new.reason,
      draft: new.entries,
    }

    records.add_correction(edit state, viewer, id, correction)
    Created(pending_reply(state, viewer, id, correction, case, tx.now)).respond()
  })
}

fn show(caller: SignedIn<Text>, request: Request, client: Str, id: Str) -> CorrectionReply {
  expiry.read(request, client, (state, now) => {
    viewer = access.for_read(state, caller, client)
    correction = records.correction(state, viewer, id)
    if correction.status is not :pending {
      return decided_reply(state, viewer, id, correction, now)
    }

    case = judging.judge(state, viewer, correction.draft, now)
    pending_reply(state, viewer, id, correction, case, now)
  })
}

data Summary is Json { id: Text, status: Stage, author: Text, submitted_at: Moment, reason: Text }
data CorrectionList is Json { corrections: List<Summary>, next: Text? }

// The newest comes first.
fn list(caller: SignedIn<Text>, request: Request, client: Str, wanted: Paging) -> CorrectionList {
  expiry.read(request, client, (state, now) => {
    viewer = access.for_read(state, caller, client)
    rows = state.corrections.all().under(client).reversed()
    page = rows.page(wanted.from, wanted.limit, ((_, id), stored) => {
      correction = viewer.open(stored)
      Correction { author, submitted_at, reason, .. } = correction
      Summary { id, status: stage(correction, now), author, submitted_at, reason }
    })

    CorrectionList { corrections: page.items, next: page.next }
  })
}
