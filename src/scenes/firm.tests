// The books of README.md's example, with both months closed and filed, and four people.
import server/scenarios { Reply, anonymous, as_user }
import ./trails { Audit }
import ./office { Office, User, entry, sign_up }

// Ana is the owner, a controller and a tax officer. The others keep the books, and Xavi is a
// controller too.
pub data Firm { office: Office, ana: User, beto: User, carla: User, xavi: User }

pub fn Firm.new() -> Firm {
  office = Audit().office
  (carla, xavi) = (sign_up("carla"), sign_up("xavi"))
  expect office.set_roles(office.owner, `["owner","controller","tax_officer"]`).status() == 200
  expect office.set_roles(carla, `["bookkeeper"]`).status() == 200
  expect office.set_roles(xavi, `["bookkeeper","controller"]`).status() == 200
  Firm { ana: office.owner, beto: office.bookkeeper, carla, xavi, office }
}

// It disturbs no report, so it needs only a controller.
pub fn transfer() -> Text { entry("2026-01-20", "bank", "cash", "500") }

// Beto submits the transfer. Returns the correction's id.
pub fn Firm.draft(self) -> Text { @office.submit([transfer()]).text_at("id") }

// The office, with this person submitting, taking passes, posting and reading.
pub fn Firm.at_desk(self, user: User) -> Office { Office { ..@office, bookkeeper: user } }

pub fn Firm.show(self, id: Str) -> Reply { @at_desk(@ana).get("/corrections/{id}") }

pub fn with_key(user: User, key: Str) -> User {
  User { ..user, api: user.api.with_header("idempotency-key", key) }
}

pub fn signed_in_again(user: User) -> User {
  name = user.api.name
  reply = anonymous().post("/login", "name={name}&password={name}+password", :form)
  User { ..user, api: as_user(name).with_login(reply) }
}
