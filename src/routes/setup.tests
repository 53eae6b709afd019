// Scenes about adding periods to the books of README.md's example.
import server/scenarios
import /src/scenes/firm { Firm }
import /src/scenes/office { refusal, with_server }

with scenarios

// Each period is its first and last days, and is named after the first.
fn Firm.add_periods(self, periods: [(Str, Str)]) -> scenarios.Reply {
  listed = periods.map(((first, last)) => {
    json.object().put("name", first).put("first_day", first).put("last_day", last).finish()
  })

  @ana.api.post("{@office.path}/periods", "\{\"periods\":[{listed.join(",")}]}")
}

test "a period of more than 371 days is refused, along with the rest of its request" {
  with_server(() => {
    firm = Firm()
    for last_day in ["9999-12-31", "2062-03-31", "2027-03-07"] {
      reply = firm.add_periods([("2026-03-01", last_day)])
      expect reply.status() == 422 and reply.text_at("error") == "period_too_long"
    }

    both = firm.add_periods([("2026-03-01", "2026-03-31"), ("2026-04-01", "2062-04-30")])
    expect refusal(both) == "422 period_too_long"
    expect firm.office.get("/periods").int_at("periods.size") == 2

    expect refusal(firm.add_periods([("2026-03-02", "2062-03-31")])) == "422 not_next_day"
    expect firm.add_periods([("2026-03-01", "2027-03-06")]).status() == 201
    expect refusal(firm.add_periods([("2026-03-01", "2062-03-31")])) == "409 taken"
  })
}
