// A client is a company whose books are kept here.
import error
import json { Json }
import time { Date }

pub const max_people = 200

pub type Title = Text where 1 <= it.size <= 200

// Each country has one time zone here, with no summer time.
pub table Country | currency: Str | utc_offset: Duration {
  brazil          | "BRL"         | -3h
  mexico          | "MXN"         | -6h
}

pub fn Country.end_of_day(self, day: Date) -> Moment { day.start_of_day() + 24h - @utc_offset }

pub type Role = owner | bookkeeper | controller | tax_officer | director

pub Country is Json
pub Role is Json

pub data Person { name: Text, roles: List<Role> }

// `people` is keyed by the id of each one's account. `founder` is that of whoever created the
// client, or "" in older data.
pub data Client { name: Title, country: Country, people: Map<Text, Person>, founder: Text = "" }

pub fn Client.has_role(self, member: Str, role: Role) -> Bool {
  @people.get(member) is some(person) and person.roles.has(role)
}

// Gives someone these roles, or removes them if there are none.
pub fn Client.set_person(edit self, member: Str, take person: Person) {
  claim if succeeds { @people.any((_, each) => each.roles.has(:owner)) }

  if person.roles.is_empty() { _ = @people.swap_remove(member) } else { @people[member] = person }
  if @people.size > max_people {
    fail error.conflict("a client has at most {max_people} people", code: "over_quota")
  }

  if not @people.any((_, each) => each.roles.has(:owner)) {
    fail error.conflict("a client needs an owner", code: "last_owner")
  }
}
