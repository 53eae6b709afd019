// A repeat is the same request, from the same person, under the same idempotency key. The server
// library keeps a key and its reply for a day. This keeps a fingerprint of the request for good.
import error
import sha256
import server/http { Request, Response, SignedIn }
import server/marks
import server/private_rows { Private }
import server/saved_state { Tx }
import ./state { Done, Fingerprint, State, database }

// A request without a key has none.
pub fn fingerprint(request: Request, caller: SignedIn<Text>) -> Fingerprint? {
  // The library refuses a key that can't be read.
  key = try (request.header("idempotency-key") catch error.Error { status: 400, .. } { none })

  // Only the body can have a line break, so no two requests give the same bytes.
  head = "{caller.id}\n{key}\n{request.method}\n{request.target()}\n"
  sha256.sha256(concat([head, request.any_sent().body()]))
}

// The id of the client that this request was done for, if it has been done.
pub fn done_for(state: State, sent: Fingerprint?) -> Text? { (try state.done.get(try sent)).owner }

// Makes a route's change, unless the request is a repeat. `change` returns the id of the client
// that it was for, and its reply.
pub inline fn save_once(
  request: Request,
  caller: SignedIn<Text>,
  sent: Fingerprint?,
  change: pure fn(edit State, edit Tx) -> (Text, Response) fails error.Error allowing marks.InTx,
) -> Response {
  database.write(request, caller, (state, tx) => {
    if done_for(state, sent) is not none { fail already_done() }
    (client, response) = change(edit state, edit tx)
    if sent is some(new) { state.done.insert(new, Private(client, Done {})) }
    response
  }) catch failure {
    // A late repeat gets the reply and the header that the library gives when it has kept no reply.
    // The library may have refused it for another reason, as when its key has been used again.
    if failure.status is 409 | 429 | 507 and done_for(database.state(), sent) is not none {
      return http.coded_errors(request, already_done()).header("x-already-done", "1")
    }

    fail failure
  }
}

fn already_done() -> error.Error {
  error.conflict("this request was done, and its reply is no longer kept", code: "already_done")
}
