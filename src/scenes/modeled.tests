// Drawn runs of corrections through the server, compared with the plain model in ../model.tests.
import json
import server/scenarios
import /src/model { Model, Move }
import ./office { Office, refusal, staffed_office, with_server }

with scenarios

type Draft = List<Move> where 1 <= it.size <= 3
type Drafts = List<Draft> where 3 <= it.size <= 5
type Step = reopen(Draft) | post_first(u8) | post_rest(u8) | close(u8) | amend
type Steps = List<Step> where it.size <= 16

fn bodies(moves: [Move]) -> List<Text> { model.entries(moves).map(it => json.encode(it)) }

fn file_as_modeled(office: Office, edit plain: Model, key: (Int, Int)) {
  books = model.small_books()
  report = books.reports[key.1]
  plain.filed[key] = model.expected(plain.posted)[key]
  var values = json.object()
  for at, name in report.figures { values = values.put(name, plain.filed[key][at]) }
  expect office.file(books.periods[key.0].name, report.name, values.finish()).status() == 201
}

fn modeled_office(edit plain: Model) -> Office {
  office = staffed_office("ann")
  books = model.small_books()
  figures =
    books.figures.map(it => json.object().put("name", it.name).put("formula", it.formula).finish())
  for (path, body) in [
    ("accounts", json.object().put("accounts", books.accounts).finish()),
    ("periods", json.object().put("periods", books.periods).finish()),
    ("figures", "\{\"figures\":[{figures.join(",")}]}"),
    ("reports", json.encode(books.reports[0])),
    ("reports", json.encode(books.reports[1])),
  ] {
    expect office.owner.api.post("{office.path}/{path}", body).status() == 201
  }

  for body in bodies(plain.posted) { expect office.post(body).status() == 201 }
  for period in books.periods { expect office.close(period.name).status() == 200 }
  for key in model.expected([]).keys() { file_as_modeled(office, edit plain, key) }
  office
}

// `is_as_judged` is false once something has happened that its approvers weren't shown.
data OpenPass { id: Text, is_as_judged: Bool = true }

// Each run begins with several passes open, and ends by using those that are left, newest first.
test "any run of corrections agrees with a plain model" (
  first: Draft,
  drafts: Drafts,
  steps: Steps,
) {
  set_time_limit(5m)
  with_server(() => {
    var plain = Model { posted: first, filed: Map() }, open = List<OpenPass>()
    var approved = Map<(Int, Int), Int>()  // the largest shift of each report that anyone was shown
    office = modeled_office(edit plain)
    ending = List.filled(6, Step.post_rest(0))
    for step in drafts.map(draft => Step.reopen(draft)) + steps + ending {
      match step {
        :reopen(draft) => {
          if open.size == 6 { continue }
          shifts = plain.shifts(draft)
          id = office.reopen(bodies(draft))
          approvals = office.get("/corrections/{id}").json_at("approvals")
          expect approvals.contains("tax_officer") == shifts.any((key, _) => key.1 == 0)
          expect approvals.contains("director")
            == shifts.any((key, pesos) => key.1 == 1 and pesos >= 8)
          for key, pesos in shifts { approved[key] = max(pesos, approved.get(key) else 0) }
          open.push(OpenPass { id })
          plain.open.push(draft)
        }
        :post_first(choice) | :post_rest(choice) => {
          if open.is_empty() { continue }
          at = open.size - 1 - choice % open.size
          moves = copy plain.open[at].first_items(if step is :post_first(_) { 1 } else { 3 })
          is_all = moves.size == plain.open[at].size
          reply = office.correct(open[at].id, bodies(moves))
          if reply.status() != 201 {
            // What was approved is never refused, in whatever order the passes are used.
            expect refusal(reply) == "409 beyond_approval"
              and not (is_all and open[at].is_as_judged)
            continue
          }

          was = model.expected(plain.posted)
          plain.posted += moves
          for key, values in model.expected(plain.posted) {
            limit = max(approved.get(key) else 0, model.gap(was[key], plain.filed[key]))
            expect model.gap(values, plain.filed[key]) <= limit
          }

          plain.open[at].remove_range(0, moves.size)
          if is_all {
            _ = open.remove(at)
            _ = plain.open.remove(at)
          } else {
            for edit pass in open { pass.is_as_judged = false }
          }
        }
        :close(choice) => {
          if open.is_empty() { continue }
          at = choice % open.size
          expect office.close_pass(office.controller, open.remove(at).id).status() == 200
          _ = plain.open.remove(at)
        }
        :amend => {
          for key in plain.flagged() { file_as_modeled(office, edit plain, key) }
          for edit pass in open { pass.is_as_judged = false }
        }
      }

      books = model.small_books()
      names = plain.flagged().map(key => "{books.periods[key.0].name}/{books.reports[key.1].name}")
      expect office.flagged() == names.join(" ")
    }
  })
}
