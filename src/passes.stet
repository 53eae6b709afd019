// A pass, and what it admits. Only this module can change one.
import json { Json }
import time { Date }
import server/store
import ./books { Books, Code }
import ./journal { Entry, Line, Posting, Side }
import ./money { Money }

pub const lifetime = 1h

pub data Slot { date: Date, account: Code, side: Side }

// How much may be posted to one side of one account on one date.
pub data Allowance { slot: Slot, limit: Money, used: Money }

pub type Ending = used_up | closed | expired
pub Ending is Json

pub data Closure { ending: Ending, at: Moment, by: Text? = none }

// `total` and `spent` count debits, which each entry has as much of as credits.
pub type Pass {
  pub readonly allowances: List<Allowance>,
  pub readonly total: Money,
  pub readonly spent: Money,
  pub readonly expires_at: Moment,
  pub readonly closure: Closure?,
}
  claim @spent <= @total
  claim every allowance in @allowances { allowance.used <= allowance.limit }

pub Pass is store.Row
pub Pass is Equal

pub type Refusal = pass_closed | outside_dates | outside_accounts | over_total | over_allowance

spec fn is_in(slot: Slot, entry: Entry, line: Line) -> Bool {
  slot.date == entry.date and slot.account == line.account and slot.side == line.side
}

spec fn cents_in(slot: Slot, entries: [Entry]) -> Int {
  entries.sum(entry => entry.lines.sum(line => if is_in(slot, entry, line) {
    line.amount.units
  } else {
    0
  }))
}

spec fn cents_debited(entries: [Entry]) -> Int {
  entries.sum(entry => entry.lines.sum(line => if line.side is :debit {
    line.amount.units
  } else {
    0
  }))
}

fn slot_of(entry: Entry, line: Line) -> Slot {
  Slot { date: entry.date, account: line.account, side: line.side }
}

fn amount_in(slot: Slot, entries: [Entry]) -> Money {
  claim result.units == cents_in(slot, entries) and result >= 0

  var sum: Money = 0
  for entry in entries {
    for line in entry.lines {
      if slot_of(entry, line) == slot { sum += line.amount }
    }
  }

  sum
}

fn debits(entries: [Entry]) -> Money {
  claim result.units == cents_debited(entries) and result >= 0

  var sum: Money = 0
  for entry in entries {
    for line in entry.lines {
      if line.side is :debit { sum += line.amount }
    }
  }

  sum
}

// Whether the pass is unused, has an hour to run, and has just the draft's amounts.
pub spec fn Pass.is_new_spec(self, draft: [Entry], now: Moment) -> Bool {
  @total.units == cents_debited(draft)
    and @spent == 0
    and @expires_at == now + 1h
    and @closure is none
    and every allowance in @allowances {
      allowance.limit.units == cents_in(allowance.slot, draft) and allowance.used == 0
    }
}

pub fn Pass.is_new(self, draft: [Entry], now: Moment) -> Bool {
  claim result == @is_new_spec(draft, now)

  @total == debits(draft)
    and @spent == 0
    and @expires_at == now + lifetime
    and @closure is none
    and @allowances.all(it => it.limit == amount_in(it.slot, draft) and it.used == 0)
}

// The pass allows what's in the draft, and nothing else.
pub fn Pass.new(draft: [Entry], now: Moment) -> Pass {
  claim result.is_new_spec(draft, now)
  claim if now < now + 1h { result.has_room_for(draft, now) }

  // A slot with two allowances would count twice in what's left of the pass.
  claim every at, it in result.allowances {
    every earlier in 0..at { result.allowances[earlier].slot != it.slot }
  }

  var slots = List<Slot>()
  for entry in draft {
    for line in entry.lines { slots.push_unique(slot_of(entry, line)) }
  }

  Pass {
    allowances: slots.map(slot => Allowance { slot, limit: amount_in(slot, draft), used: 0 }),
    total: debits(draft),
    spent: 0,
    expires_at: now + lifetime,
    closure: none,
  }
}

// The deadline is tested on each use, since the job that records an expiry can run late.
pub fn Pass.is_open(self, now: Moment) -> Bool { @closure is none and now < @expires_at }

// How the pass has ended, or none while it's open.
pub fn Pass.ending(self, now: Moment) -> Closure? {
  if @is_open(now) { none } else { @closure else Closure { ending: :expired, at: @expires_at } }
}

pub spec fn Pass.has_room_for(self, entries: [Entry], now: Moment) -> Bool {
  @closure is none
    and now < @expires_at
    and every entry in entries {
      every line in entry.lines {
        any allowance in @allowances { is_in(allowance.slot, entry, line) }
      }
    }
    and @spent.units + cents_debited(entries) <= @total.units
    and every allowance in @allowances {
      allowance.used.units + cents_in(allowance.slot, entries) <= allowance.limit.units
    }
}

// So the store's rules may try the entries one at a time.
pub proof fn room_for_each(pass: Pass, entries: [Entry], now: Moment) {
  require pass.has_room_for(entries, now)
  claim every entry in entries { pass.has_room_for([entry], now) }
}

pub fn Pass.refusal(self, entries: [Entry], now: Moment) -> Refusal? {
  claim (result is none) == @has_room_for(entries, now)

  if not @is_open(now) { return :pass_closed }
  for entry in entries {
    for line in entry.lines {
      if not @allowances.any(it => it.slot == slot_of(entry, line)) {
        has_date = @allowances.any(it => it.slot.date == entry.date)
        return if has_date { :outside_accounts } else { :outside_dates }
      }
    }
  }

  if @spent + debits(entries) > @total { return :over_total }
  if @allowances.any(it => it.used + amount_in(it.slot, entries) > it.limit) {
    return :over_allowance
  }

  none
}

// Whether this is the pass `earlier`, with just these entries charged to it.
pub spec fn Pass.is_charged_spec(self, entries: [Entry], earlier: Pass) -> Bool {
  @total == earlier.total
    and @expires_at == earlier.expires_at
    and @spent.units == earlier.spent.units + cents_debited(entries)
    and @allowances.size == earlier.allowances.size
    and every at, was in earlier.allowances {
      @allowances[at].slot == was.slot
        and @allowances[at].limit == was.limit
        and @allowances[at].used.units == was.used.units + cents_in(was.slot, entries)
    }
}

// The store's rules test this of every change to a pass.
pub fn Pass.is_charged(self, entries: [Entry], earlier: Pass) -> Bool {
  claim result == @is_charged_spec(entries, earlier)

  @total == earlier.total
    and @expires_at == earlier.expires_at
    and @spent == earlier.spent + debits(entries)
    and @allowances == earlier.allowances.map(it => Allowance {
      ..it,
      used: it.used + amount_in(it.slot, entries),
    })
}

// Charges all of the entries to the pass, or fails with a Refusal and charges none.
pub fn Pass.admit(edit self, entries: [Entry], now: Moment) {
  claim succeeds == (old self).has_room_for(entries, now)
  claim if fails { identical(self, old self) }
  claim @total == old @total and @expires_at == old @expires_at
  claim @allowances.size == old @allowances.size
  claim if succeeds { @is_charged_spec(entries, old self) }
  claim if succeeds { @follows(old self) }

  if @refusal(entries, now) is some(refusal) { fail refusal }
  @allowances =
    @allowances.map(it => Allowance { ..it, used: it.used + amount_in(it.slot, entries) })
  @spent += debits(entries)
  if @spent == @total { @closure = Closure { ending: :used_up, at: now } }
}

pub fn Pass.close(edit self, member: Str, now: Moment) {
  claim @closure is not none or now >= @expires_at

  if not @is_open(now) { fail Refusal.pass_closed }
  @closure = Closure { ending: :closed, at: now, by: member }
}

pub fn Pass.expire(edit self) { @closure = @ending(@expires_at) }

// What the pass may still post.
pub fn Pass.remaining(self, books: Books) -> List<Posting> {
  claim if succeeds {
    result.size == @allowances.size and every at, it in @allowances {
      result[at].is_for(
        books,
        it.slot.date,
        it.slot.account,
        it.slot.side,
        it.limit.units - it.used.units,
      )
    }
  }

  @allowances.map(
    it => journal.posting(books, it.slot.date, it.slot.account, it.slot.side, it.limit - it.used)
  )
}

// What would take back all that the pass has posted.
pub fn Pass.reversal(self, books: Books) -> List<Posting> {
  claim if succeeds {
    result.size == @allowances.size and every at, it in @allowances {
      result[at].is_for(books, it.slot.date, it.slot.account, it.slot.side, -it.used.units)
    }
  }

  @allowances.map(
    it => journal.posting(books, it.slot.date, it.slot.account, it.slot.side, -it.used)
  )
}

// Returns whether `earlier` hadn't been closed, and has only been used or closed since.
pub fn Pass.follows(self, earlier: Pass) -> Bool {
  earlier.closure is none
    and @expires_at == earlier.expires_at
    and @total == earlier.total
    and @allowances.map(it => (it.slot, it.limit))
      == earlier.allowances.map(it => (it.slot, it.limit))
}
