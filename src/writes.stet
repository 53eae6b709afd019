// How a route's change reaches the store. Each of these steps calls the next:
//
// 1. `after_judging` judges a draft, for the routes whose change depends on that.
// 2. `to_client` refuses a stranger, and records the client's expired passes along with the change.
//    The other routes start here, apart from `POST /clients`, which has `to_new_client` instead.
// 3. `repeats.save_once` stops a repeat, and saves a new request's fingerprint.
// 4. The library's `database.write` replays a reply that it has kept. Otherwise it runs the change,
//    checks the store's rules, and saves.
import error
import server/http { Request, Response, SignedIn }
import server/marks
import server/saved_state { Tx }
import ./access
import ./expiry
import ./impact { max_open_passes }
import ./journal { Batch }
import ./judging { Prepared }
import ./older_data
import ./records
import ./repeats
import ./state { State, database }

// The draft to judge: the entries in the request, or those of the pending correction with this id.
pub type Draft = sent(read Batch) | saved(Str)

// Enough for every one of a client's passes to be asked for at once.
const max_tries = max_open_passes

// For the largest books, judging takes most of a second. So it's done before the change, and done
// again if the books have moved on by then.
pub inline fn after_judging(
  request: Request,
  caller: SignedIn<Text>,
  client: Str,
  draft: Draft,
  change: pure fn(edit State, edit Tx, Prepared) -> Response fails error.Error allowing marks.InTx,
) -> Response {
  var tries = 0
  loop {
    prepared = prepare(request, caller, client, draft)
    tries += 1
    return to_client(request, caller, client, (state, tx) => {
      change(edit state, edit tx, prepared) catch failure {
        tx.rollback()  // so that this request may write again
        fail failure
      }
    }) catch failure {
      if failure.client_code() == "books_changed" and tries < max_tries { continue }
      fail failure
    }
  }
}

fn prepare(request: Request, caller: SignedIn<Text>, client: Str, draft: Draft) -> Prepared {
  expiry.read(request, client, (state, now) => {
    viewer = access.for_read(state, caller, client)
    entries = match draft {
      :sent(new) => new
      :saved(id) => records.pending_draft(state, viewer, id)
    }

    Prepared.judged(judging.judge(state, viewer, entries, now))
  }) catch failure {
    if failure.status is 404 | 409 | 422 { return :refused(failure) }
    fail failure
  }
}

pub inline fn to_client(
  request: Request,
  caller: SignedIn<Text>,
  client: Str,
  change: pure fn(edit State, edit Tx) -> Response fails error.Error allowing marks.InTx,
) -> Response {
  refuse_stranger(caller, client)
  sent = repeats.fingerprint(request, caller)
  (_, expired) = expiry.unsaved(client)
  repeats.save_once(request, caller, sent, (state, tx) => {
    expiry.expire(edit state, client, expired)
    (Text(client), change(edit state, edit tx))
  })
}

// `change` returns the id of the client that it has created, and its reply.
pub inline fn to_new_client(
  request: Request,
  caller: SignedIn<Text>,
  change: pure fn(edit State, edit Tx) -> (Text, Response) fails error.Error allowing marks.InTx,
) -> Response {
  // A repeat is about the client that was created, which its creator may have left by now.
  sent = repeats.fingerprint(request, caller)
  created = repeats.done_for(database.state(), sent)
  if created is some(client) { refuse_stranger(caller, client) }
  response = repeats.save_once(request, caller, sent, change)

  // Older data: if the first request left no fingerprint, only its reply says which client that is.
  if created is none and response.is_repeat {
    refuse_stranger(caller, older_data.client_created(response))
  }

  response
}

// A repeat is answered without running its change, so this can't be left to the change.
fn refuse_stranger(caller: SignedIn<Text>, client: Str) {
  _ = access.for_read(database.state(), caller, client)
}
