// Scenes about a pass that runs out of time, also with a disk that fills and a clock that's set
// back.
import json
import tasks
import server/scenarios { kill, move_clock, set_disk_fault, start, wait }
import ./firm { Firm, sale, transfer }
import ./office { entry, filings_in, office_after_filing, refusal, with_server }

with scenarios

test "after an hour the period closes by itself, even if the server was down" {
  with_server(() => {
    office = office_after_filing("ann")
    id = office.reopen([entry("2025-12-10", "rent", "cash", "100")])
    part = [entry("2025-12-10", "rent", "cash", "10")]
    wait(59m)
    expect office.correct(id, part).text_at("status") == "open"
    statuses = List.filled_by(4, at => office.get("/periods").text_at("periods.{at}.status"))
    expect statuses == ["closed", "reopened", "closed", "open"]

    is_down = each(false, true)
    if is_down { kill() }
    wait(1m)
    if is_down { start([]) }

    expect refusal(office.correct(id, part)) == "409 pass_closed"
    expect office.get("/periods").text_at("periods.1.status") == "closed"
    ended = office.get("/corrections/{id}")
    expect ended.text_at("pass.ended.how") == "expired"
    expect filings_in(ended, "to_amend") == "dec/income"
  })
}

test "setting the clock back doesn't revive a pass" {
  with_server(() => {
    office = office_after_filing("ann")
    draft = [entry("2026-01-10", "rent", "cash", "1")]
    id = office.reopen(draft)
    wait(61m)
    move_clock(-30m)
    expect refusal(office.correct(id, draft)) == "409 pass_closed"
  })
}

test "passes that have expired make room for others" {
  with_server(() => {
    office = office_after_filing("ann")
    for _ in 0..2 {
      for _ in 0..6 {
        _ = office.reopen([entry("2026-01-10", "rent", "travel", "1")])
      }

      wait(61m)
    }
  })
}

test "a pass that expired on a full disk stays ended when the clock is set back" {
  with_server(() => {
    firm = Firm()
    office = firm.office
    id = office.reopen([transfer()])
    set_disk_fault(:full)
    wait(61m)
    if each(true, false) { expect firm.show(id).text_at("status") == "closed" }

    move_clock(-30m)
    set_disk_fault(:ok)
    for _ in 0..2 {
      expect firm.show(id).text_at("status") == "closed"
      expect refusal(office.correct(id, [transfer()])) == "409 pass_closed"
      wait(1m)
    }

    // A pass that's issued after that still gets its hour.
    move_clock(-2h)
    later = office.reopen([transfer()])
    wait(59m)
    expect office.correct(later, [transfer()]).status() == 201
  })
}

// Time goes in laps of 25 minutes, so a pass is open after two and has ended after three.
type Laps = Int where 1 <= it <= 4

type Event =
  | issue
  | go_by(Laps)
  | set_forward(Laps)
  | set_back(Laps)
  | fill_disk
  | free_disk
  | restart

// Nobody looks at the passes after some events.
data Turn { event: Event, is_watched: Bool }
type Turns = List<Turn> where it.size <= 10

data Timed { id: Text, issued: Int, has_ended: Bool = false }

// Every route that shows or uses a pass has to agree on whether it has ended.
fn Firm.check_passes(self, passes: [Timed], is_full: Bool) {
  office = @office
  listed = office.get("/corrections")
  cent = [entry("2026-01-20", "cash", "iva", "0.01")]
  for at, pass in passes {
    stage = if pass.has_ended { "closed" } else { "open" }
    expect @show(pass.id).text_at("status") == stage
    expect listed.text_at("corrections.{passes.size - 1 - at}.status") == stage
    if pass.has_ended {
      expect @show(pass.id).text_at("pass.ended.how") == "expired"
      expect refusal(office.correct(pass.id, cent)) == "409 pass_closed"
      expect refusal(office.hand_over(@beto, pass.id, @carla.id)) == "409 pass_closed"
      expect refusal(office.close_pass(@beto, pass.id)) == "409 pass_closed"
    } else {
      expect office.correct(pass.id, cent).status() == if is_full { 507 } else { 201 }
    }
  }

  open = passes.filter(it => not it.has_ended).map(it => it.id)
  expect office.get("/periods").text_at("periods.0.status")
    == if open.is_empty() { "closed" } else { "reopened" }
  probe = listed.text_at("corrections.{passes.size}.id")
  expect office.impact(probe).json_at("reports.0.combined_with") == json.encode(open)
}

test "a pass is open until the clock first reaches its end, whatever happens after" (turns: Turns) {
  set_time_limit(5m)
  with_server(() => {
    firm = Firm()
    _ = firm.office.submit([sale(900)])  // Its impact is combined with each open pass.
    var passes = List<Timed>(), clock = 0, is_full = false
    unwatched: List<Event> = [:free_disk, :issue, :fill_disk, :go_by(3), :set_back(4)]
    ending: List<Event> = [:free_disk, :issue, :go_by(2), :restart]
    all = turns
      + unwatched.map(event => Turn { event, is_watched: event is :set_back(_) })
      + ending.map(event => Turn { event, is_watched: true })
    for turn in all {
      match turn.event {
        :issue => if not is_full and passes.count(it => not it.has_ended) < 6 {
          passes.push(Timed { id: firm.office.reopen([sale(900)]), issued: clock })
        }
        :go_by(laps) => {
          wait(laps * 25m)
          clock += laps
        }
        :set_forward(laps) => {
          move_clock(laps * 25m)
          if not turn.is_watched { wait(2s) }
          clock += laps
        }
        :set_back(laps) => {
          move_clock(laps * -25m)
          clock -= laps
        }
        :fill_disk | :free_disk => {
          is_full = turn.event is :fill_disk
          set_disk_fault(if is_full { :full } else { :ok }, optional: true)
        }
        // An expiry may be lost if the server stops before it could save that.
        :restart => if not is_full {
          wait(2s)
          start([])
        }
      }

      for edit pass in passes {
        if clock - pass.issued >= 3 { pass.has_ended = true }
      }

      if turn.is_watched { firm.check_passes(passes, is_full) }
    }
  })
}

test "nobody who acts at once revives a pass while its expiry is being saved" {
  with_server(() => {
    firm = Firm()
    (office, id) = (firm.office, firm.office.reopen([transfer()]))
    set_disk_fault(:full)
    wait(61m)
    move_clock(-30m)
    set_disk_fault(:ok)
    _ = simulate(
      only: [],
      () => tasks.map_index(
        4,
        at => for _ in 0..3 {
          match at {
            0 => expect firm.show(id).text_at("status") == "closed"
            1 => expect refusal(office.correct(id, [transfer()])) == "409 pass_closed"
            2 => expect refusal(office.hand_over(firm.beto, id, firm.carla.id)) == "409 pass_closed"
            else => expect office.submit([transfer()]).status() == 201
          }

          _ = tasks.sleep(500ms)
        },
      ),
    )

    start([])
    expect firm.show(id).text_at("status") == "closed"
  })
}
