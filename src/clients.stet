// A client is a company whose books are kept here.
import json { Json }

pub type Title = Text where 1 <= it.size <= 200

pub table Country | currency: Str {
  brazil          | "BRL"
  mexico          | "MXN"
}

pub type Role = owner | bookkeeper | controller | tax_officer | director

pub Country is Json
pub Role is Json

pub data Person { name: Text, roles: List<Role> }

// `people` is keyed by the id of each one's account.
pub data Client { name: Title, country: Country, people: Map<Text, Person> }

pub fn Client.has_role(self, member: Str, role: Role) -> Bool {
  @people.get(member) is some(person) and person.roles.has(role)
}
