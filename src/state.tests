// These tests break each rule in `State.rules` on purpose. The routes never do, so nothing else
// would notice if a rule were weakened or removed.
import ./clients { Person }

// Ann owns the client "acme", and Bo keeps its books.
fn acme() -> Client {
  people: Map<Text, Person> = Map.of_pairs([
    ("ann", Person { name: "ann", roles: [:owner] }),
    ("bo", Person { name: "bo", roles: [:bookkeeper] }),
  ])

  Client { name: "Acme", country: :brazil, people }
}

fn with_acme() -> State {
  var state = State {}
  state.clients.put("acme", Private("acme", acme()))
  state
}

// Returns the name of the rule that this edit breaks, or "" if it's allowed.
fn broken_rule(before: State, user_id: Str, make_edit: fn(edit State)) -> Text {
  var after = copy before, tx = saved_state.fake_tx(user_id, Moment.epoch())
  make_edit(edit after)
  saved_state.run_rules(before, after, edit tx)
  if tx.broken_rule is some(broken) { "{broken.text()}" } else { "" }
}

test "only an owner changes a client" {
  renamed = Private("acme", Client { ..acme(), name: "Other" })
  expect broken_rule(with_acme(), "ann", state => state.clients.put("acme", renamed)) == ""
  expect broken_rule(with_acme(), "bo", state => state.clients.put("acme", renamed))
    == "only an owner changes a client"
}
