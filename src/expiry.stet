// Records the end of each pass that runs out of time, so that setting the clock back can't revive
// it.
import server/http
import server/jobs
import server/private_rows { Private }
import server/saved_state { Tx }
import ./state { State, database }

pub fn add_job(edit router: http.Router<Text>) {
  router.background(
    () => jobs.when_due(database, it => it.corrections.times(by => by.expires), expire)
  )
}

pub fn expire(edit state: State, edit tx: Tx, key: (Text, Text)) {
  stored = state.corrections.get(key) else panic("a row that's due is there")
  correction =
    stored.read(private_rows.read_as(key.0)) else panic("a row belongs to the client in its key")
  state.corrections.put(key, Private(key.0, correction.expired(tx.now)))
}
