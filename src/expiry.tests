// Scenes about a pass that runs out of time, with a disk that fills and a clock that's set back.
import server/scenarios { move_clock, set_disk_fault, wait }
import ./audits { with_server }
import ./firm { Firm, transfer }
import ./office { refusal }

with scenarios

test "a pass that expired on a full disk stays ended when the clock is set back" {
  with_server(() => {
    firm = Firm()
    office = firm.office
    id = office.reopen([transfer()])
    set_disk_fault(:full)
    wait(61m)
    if each(true, false) { expect firm.show(id).text_at("status") == "closed" }

    move_clock(-30m)
    set_disk_fault(:ok)
    for _ in 0..2 {
      expect firm.show(id).text_at("status") == "closed"
      expect refusal(office.correct(id, [transfer()])) == "409 pass_closed"
      wait(1m)
    }

    // A pass that's issued after that still gets its hour.
    move_clock(-2h)
    later = office.reopen([transfer()])
    wait(59m)
    expect office.correct(later, [transfer()]).status() == 201
  })
}
