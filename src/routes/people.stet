// The routes for clients, and for the people who work on each one's books.
import error
import json { Json }
import server/http { Created, Reply, Request, Response, SignedIn }
import server/verbs { Verbs }
import /src/access
import /src/clients { Client, Country, Person, Role, Title }
import /src/state { State, database }
import /src/vendor { Vendor }
import /src/writes
import ./paging { Paging }

const max_clients_per_member = 10_000

pub fn add_routes(edit router: http.Router<Text>) {
  router.write("POST /clients", create)
  router.read("GET /clients", list)
  router.read("GET /clients/:client", show)
  router.write("PUT /clients/:client/people/:id", set_roles)
}

data PersonReply is Json { id: Text, name: Text, roles: List<Role> }

data ClientReply is Json {
  id: Text,
  name: Text,
  country: Country,
  currency: Text,
  people: List<PersonReply>,
}

fn client_reply(id: Str, client: Client) -> ClientReply {
  ClientReply {
    id,
    name: client.name,
    country: client.country,
    currency: client.country.currency,
    people: client.people.map((member, person) => {
      PersonReply { id: member, name: person.name, roles: person.roles }
    }),
  }
}

data NewClient is Json { name: Title, country: Country }

// Saves a new client, whose owner is `member`.
fn add(edit state: State, by: Vendor, id: Str, new: NewClient, member: Str, name: Str) -> Client {
  // Only what someone has done themselves can get them refused.
  claim fails == ((old state).clients.count_by(it => it.founder, member) >= 10_000)
  claim if succeeds { result.founder == member }

  if state.clients.count_by(it => it.founder, member) >= max_clients_per_member {
    fail error.conflict("you have created too many clients", code: "over_quota")
  }

  people = Map.of_pairs([(Text(member), Person { name, roles: [:owner] })])
  client = Client { name: new.name, country: new.country, people, founder: member }
  state.add_client(by, id, client)
  client
}

fn create(caller: SignedIn<Text>, request: Request, body: http.Later<NewClient>) -> Response {
  by = vendor.admit(request)  // before the write, so that a repeat needs the key too
  new = body.read()
  writes.to_new_client(request, caller, (state, tx) => {
    id = tx.new_id()
    client = add(edit state, by, id, new, tx.user_id, error.found(tx.members.get(tx.user_id)).name)
    (id, Created(client_reply(id, client)).respond())
  })
}

data ClientSummary is Json { id: Text, name: Text }
data ClientList is Json { clients: List<ClientSummary>, next: Text? }

fn list(caller: SignedIn<Text>, request: Request, wanted: Paging) -> ClientList {
  database.read(request, state => {
    rows = state.clients.all_with_key(it => it.member, caller.id)
    page = rows.page(wanted.from, wanted.limit, (id, _) => {
      ClientSummary { id, name: access.for_read(state, caller, id).client.name }
    })

    ClientList { clients: page.items, next: page.next }
  })
}

fn show(caller: SignedIn<Text>, request: Request, client: Str) -> ClientReply {
  database.read(
    request,
    state => client_reply(client, access.for_read(state, caller, client).client),
  )
}

data Roles is Json { roles: List<Role> }

fn set_roles(
  caller: SignedIn<Text>,
  request: Request,
  client: Str,
  id: Str,
  new: Roles,
) -> Response {
  writes.to_client(request, caller, client, (state, tx) => {
    var changed = access.for_change(state, tx, client, :set_up).client
    name = error.found(tx.members.get(id)).name
    roles = Role.all.filter(role => new.roles.has(role))

    // Removing someone has to work when memory is short, though its fingerprint takes some.
    if roles.is_empty() and changed.people.has(id) { tx.allow_when_full() }
    changed.set_person(id, Person { name, roles })
    state.replace_client(client, changed)
    http.json_of(200, client_reply(client, changed))
  })
}
