// The routes for clients, and for the people who work on each one's books.
import error
import json { Json }
import server/http { Created, Reply, Request, Response, SignedIn }
import server/private_rows { Private }
import server/verbs { Verbs }
import /src/clients { Client, Country, Person, Role, Title }
import /src/state { database }

pub fn add_routes(edit router: http.Router<Text>) { router.write("POST /clients", create) }

data PersonReply is Json { id: Text, name: Text, roles: List<Role> }

data ClientReply is Json {
  id: Text,
  name: Text,
  country: Country,
  currency: Text,
  people: List<PersonReply>,
}

fn client_reply(id: Str, client: Client) -> ClientReply {
  ClientReply {
    id,
    name: client.name,
    country: client.country,
    currency: client.country.currency,
    people: client.people.map((member, person) => {
      PersonReply { id: member, name: person.name, roles: person.roles }
    }),
  }
}

data NewClient is Json { name: Title, country: Country }

fn create(caller: SignedIn<Text>, request: Request, new: NewClient) -> Response {
  database.write(request, caller, (state, tx) => {
    founder = Person { name: error.found(tx.members.get(tx.user_id)).name, roles: [:owner] }
    people = Map.of_pairs([(tx.user_id, founder)])
    client = Client { name: new.name, country: new.country, people }
    id = tx.new_id()
    state.clients.insert(id, Private(id, client))
    Created(client_reply(id, client)).respond()
  })
}
