// Asking the server for what changes with the time alone.
import calls { CallError }

const beat = 2s

// A query that takes `now` mustn't be a `live` value. The server runs those again after every save,
// and sends what has changed, so its reply would come early whenever anyone whispered. Await it in
// `ask` instead, which keeps to the page's own beat. After a failure, the last answer stands.
pub fn keep_asking(ask: fn() fails CallError) {
  began = Clock.monotonic()
  loop {
    await ask() catch CallError(_) {}
    await sleep(beat - (Clock.monotonic() - began) % beat)
  }
}
