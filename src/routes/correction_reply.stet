// The reply that shows a correction, which the routes in drafts, deciding and reopening send.
import error
import json { Json }
import time { Date }
import /src/access { Viewer }
import /src/books { Books, Code }
import /src/clients { Role }
import /src/corrections { Correction, Grant }
import /src/journal { Entry, Side }
import /src/money { Money }
import /src/passes { Ending, Slot }
import /src/records
import /src/state { State }
import /src/trails { Effect }
import ./filings { Amendment }

pub type Stage = pending | declined | open | closed

pub fn stage(correction: Correction, now: Moment) -> Stage {
  match correction.status {
    :pending => :pending
    :declined(_) => :declined
    :issued(grant) => if grant.pass.is_open(now) { :open } else { :closed }
  }
}

pub data ApprovalReply is Json { role: Role, by: Text, at: Moment }
pub data DeclineReply is Json { by: Text, at: Moment, reason: Text }
pub data HandOverReply is Json { from: Text, to: Text, by: Text, at: Moment }

pub data AllowanceReply is Json { date: Date, account: Code, side: Side, limit: Money, used: Money }
pub data EndReply is Json { how: Ending, at: Moment, by: Text? }

pub data ClearedReply is Json { report: Code, period: Code, shift: Money }

pub data PassReply is Json {
  allowances: List<AllowanceReply>,
  total: Money,
  spent: Money,
  cleared: List<ClearedReply>,
  expires_at: Moment,
  ended: EndReply?,
}

fn pass_reply(books: Books, grant: Grant, now: Moment) -> PassReply {
  pass = grant.pass
  PassReply {
    allowances: pass.allowances.map(it => {
      Slot { date, account, side } = it.slot
      AllowanceReply { date, account, side, limit: it.limit, used: it.used }
    }),
    total: pass.total,
    spent: pass.spent,
    cleared: grant.cleared.map((id, shift) => {
      ClearedReply {
        report: books.reports[id.report].name,
        period: books.periods[id.period].name,
        shift,
      }
    }),
    expires_at: pass.expires_at,
    ended: pass.ending(now).map(it => EndReply { how: it.ending, at: it.at, by: it.by }),
  }
}

pub data ChangeReply is Json { figure: Code, change: Money }

pub data EffectReply is Json {
  report: Code,
  period: Code,
  outstanding: Bool,
  changes: List<ChangeReply>,
}

fn effect_reply(books: Books, effect: Effect) -> EffectReply {
  report = books.reports[effect.id.report]
  var changes = List<ChangeReply>()
  for at, figure in report.figures {
    if effect.changes[at] is some(change) { changes.push(ChangeReply { figure, change }) }
  }

  EffectReply {
    report: report.name,
    period: books.periods[effect.id.period].name,
    outstanding: effect.is_outstanding,
    changes,
  }
}

// Each optional field is only there at some stages.
pub data CorrectionReply is Json {
  id: Text,
  status: Stage,
  author: Text,
  submitted_at: Moment,
  reason: Text,
  entries: List<Entry>,
  approvals: List<ApprovalReply>,
  hand_overs: List<HandOverReply>,
  waiting_for: List<Role>? = none,
  declined: DeclineReply? = none,
  pass: PassReply? = none,
  disturbed: List<EffectReply>? = none,
  to_amend: List<Amendment>? = none,
}

// This has everything but `waiting_for`, which takes judging the draft.
pub fn CorrectionReply.new(
  state: State,
  viewer: Viewer,
  id: Str,
  correction: Correction,
  now: Moment,
) -> CorrectionReply {
  var reply = CorrectionReply {
    id,
    status: stage(correction, now),
    author: correction.author,
    submitted_at: correction.submitted_at,
    reason: correction.reason,
    entries: correction.draft,
    approvals: correction.approvals.map(it => ApprovalReply {
      role: it.role,
      by: it.by,
      at: it.at,
    }),
    hand_overs: correction.hand_overs.map(it => HandOverReply {
      from: it.from,
      to: it.to,
      by: it.by,
      at: it.at,
    }),
  }

  match correction.status {
    :pending => {}
    :declined(it) => reply.declined = DeclineReply { by: it.by, at: it.at, reason: it.reason }
    :issued(grant) => {
      books = records.books(state, viewer)
      effects = records.effects(state, viewer, id)
      reply.pass = pass_reply(books, grant, now)
      reply.disturbed = effects.map(effect => effect_reply(books, effect))
      if not grant.pass.is_open(now) { reply.to_amend = to_amend(state, viewer, grant, effects) }
    }
  }

  reply
}

fn to_amend(state: State, viewer: Viewer, grant: Grant, effects: [Effect]) -> List<Amendment> {
  if not grant.has_postings_before_trails() { return filings.to_amend(state, viewer, effects) }

  // Older data: no trail shows what its first postings did, so it may be outstanding on any report.
  filings.amendments(state, viewer)
}

// For a correction that may be pending. `find` is called only if it is.
pub fn CorrectionReply.with_waiting_for(
  take self,
  find: fn() -> List<Role> fails error.Error,
) -> CorrectionReply {
  if @status is :pending { @waiting_for = find() }
  self
}
