test "a stranger who adds someone to many clients uses up only their own quota" {
  var state = State()
  by = vendor.the_vendor()
  new = NewClient { name: "Acme", country: :brazil }
  for at in 0..10_000 {
    id = "c{at}"
    var client = add(edit state, by, id, new, "eve", "Eve")
    client.set_person("ann", Person { name: "Ann", roles: [:bookkeeper] })
    state.replace_client(id, client)
  }

  expect add(edit state, by, "eves", new, "eve", "Eve") fails error.Error { status: 409, .. }
  expect add(edit state, by, "anns", new, "ann", "Ann").has_role("ann", :owner)
}
