// Who may do what. Handlers look inside rows only through a Viewer.
import error
import server/http { SignedIn }
import server/private_rows { Private, Reader }
import server/saved_state { Tx }
import ./clients { Client, Role }
import ./corrections { Correction }
import ./state { State }

pub type Action = set_up | close | keep_books | file | approve | hand_over | take_part

table may(role: Role, action: Action) -> Bool {
  :owner                                   | :set_up     => true
  :controller                              | :close      => true
  :bookkeeper                              | :keep_books => true
  :controller or :tax_officer              | :file       => true
  :controller or :tax_officer or :director | :approve    => true
  :controller                              | :hand_over  => true
  _                                        | :take_part  => true
  _                                        | _           => false
}

// What README.md's table of routes says.
spec fn may_spec(role: Role, action: Action) -> Bool {
  match action {
    :set_up => role is :owner
    :close => role is :controller
    :keep_books => role is :bookkeeper
    :file => role is :controller | :tax_officer
    :approve => role is :controller | :tax_officer | :director
    :hand_over => role is :controller
    :take_part => true
  }
}

// One of a client's people. Each of them may read all of that client's rows.
pub check Viewer { reader: Reader, pub readonly member: Text, pub readonly client: Client }

// A stranger gets 404, as if the client didn't exist.
fn admit(state: State, member: Str, client_id: Str) -> Viewer {
  claim if succeeds {
    result.reader.owner == client_id
      and result.member == member
      and state.clients.row(client_id) is some(stored)
      and stored.read(result.reader) is some(client)
      and client.people.has(member)
  }

  claim if fails failure { identical(failure, error.not_found()) }

  reader = private_rows.read_as(client_id)
  stored = error.found(state.clients.get(client_id))
  client = error.found(stored.read(reader))
  if not client.people.has(member) { fail error.not_found() }
  Viewer { reader, member, client }
}

pub fn for_read(state: State, caller: SignedIn<Text>, client_id: Str) -> Viewer {
  claim if succeeds {
    result.member == caller.id and result.client_id() == client_id
  }

  admit(state, caller.id, client_id)
}

pub fn for_change(state: State, tx: Tx, client_id: Str, action: Action) -> Viewer {
  claim if succeeds {
    result.member == tx.user_id and result.client_id() == client_id
  }

  claim if succeeds {
    state.clients.row(client_id) is some(stored)
      and result.sees(stored) is some(client)
      and identical(client, result.client)
      and client.people.get(tx.user_id) is some(person)
      and any role in person.roles { may_spec(role, action) }
  }

  viewer = admit(state, tx.user_id, client_id)
  viewer.permit(action)
  viewer
}

fn Viewer.permit(self, action: Action) {
  claim succeeds
    == (@client.people.get(@member) is some(person)
      and any role in person.roles { may_spec(role, action) })

  if not Role.all.any(role => may(role, action) and @client.has_role(@member, role)) {
    fail error.forbidden("none of your roles may {action}", code: "wrong_role")
  }
}

pub fn Viewer.permit_author(self, correction: Correction) {
  if @member != correction.author {
    fail error.forbidden("a pass is only for its draft's author", code: "not_author")
  }
}

pub fn Viewer.permit_author_or(self, action: Action, correction: Correction) {
  if @member != correction.author { @permit(action) }
}

pub fn Viewer.client_id(self) -> Str { @reader.owner }

// Looks inside a row that was found under the viewer's client.
pub fn Viewer.open<T>(self, stored: Private<T>) -> read T {
  stored.read(@reader) else panic("a row belongs to the client in its key")
}

pub spec fn Viewer.sees<T: Copy>(self, stored: Private<T>) -> T? { stored.read(@reader) }
