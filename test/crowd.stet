// A crowd posts batches to the built server all at once, while someone else's logger carries on.
// Changes are saved one at a time, so the logger's wait is measured in the crowd's blocks that were
// saved meanwhile, which doesn't depend on the machine's speed.
import exec
import json { Json }
import tasks
import web
import ./built_server { Made, sign_up, start, with_token }

const home: Str = `
  {"name": "12 Elm Road", "time_zone": "UTC", "phases": 1, "volts": 230,
  "limit_amps": 25, "interval_seconds": 1, "first_day": "2025-01-01", "last_day": "2025-02-15",
  "plug_in": "23:00", "leave": "07:00", "need_kwh": 20}
  `

const first_moment = Moment.from_seconds(1_735_689_600)
const batch_size = 2_000
const crowd_size = 40
const longest_wait_in_blocks = 6 * batch_size

data Reading is Json { at: Moment, amps: [Int; 1] }
data Batch is Json { readings: List<Reading> }
data Issued is Json { key: Text }

// Someone who can post readings to a study.
data Poster { api: web.Client, id: Text }

fn logger_of_new_study(installer: web.Client) -> Poster {
  id = installer.post_json<Made>("/studies", home).id
  key = installer.post_json<Issued>("/studies/{id}/keys/logger", `{}`).key
  Poster { api: with_token(key), id }
}

fn batch(size: Int, apart: Duration) -> Batch {
  readings = List.filled_by(size, index => Reading { at: first_moment + apart * index, amps: [5] })
  Batch { readings }
}

data Post { status: Int, sent: MonotonicTime, answered: MonotonicTime }

fn Poster.post(self, readings: Batch) -> Post {
  request = web.Request { method: "POST", body: :json(json.encode(readings)) }
  sent = Clock.monotonic()
  status =
    @api.send("/studies/{@id}/readings", request).status() else panic("the server didn't answer")
  Post { status, sent, answered: Clock.monotonic() }
}

fn Poster.keep_logging(self) -> List<Post> {
  List.filled_by(10, _ => {
    _ = tasks.sleep(30ms)
    @post(batch(1, 1s))
  })
}

// Each of the crowd posts a full batch, whose readings are this far apart.
fn check_crowd(crowd: [Poster], apart: Duration, bystander: Poster) {
  readings = batch(batch_size, apart)
  blocks_each = (apart * batch_size).seconds().ceil_div(600)
  (posts, logged) = tasks.all(
    () => tasks.map(crowd, poster => poster.post(readings)),
    () => bystander.keep_logging(),
  )

  for own in logged {
    if own.status != 204 { panic("a bystander got {own.status}") }
    ahead = posts.count(post => post.status == 204 and own.sent < post.answered <= own.answered)
    if ahead * blocks_each > longest_wait_in_blocks {
      panic("a bystander waited for {ahead} batches of {blocks_each} blocks")
    }
  }

  // Only a scattered batch may be put off, and then only for another. It can be sent again.
  may_be_put_off = blocks_each > 16 and posts.any(post => post.status == 204)
  for post in posts {
    if not (post.status == 204 or (post.status == 429 and may_be_put_off)) {
      panic("a batch of {blocks_each} blocks got {post.status}")
    }
  }

  put_off = posts.find_where(post => post.status == 429) else return
  if crowd[put_off].post(readings).status != 204 { panic("a batch was refused by an idle server") }
}

fn main() {
  server = start()
  (ann, bystander) = (sign_up("ann"), logger_of_new_study(sign_up("bo")))
  loggers = List.filled_by(crowd_size, _ => logger_of_new_study(ann))
  installers = List.filled_by(crowd_size, number => {
    api = sign_up("installer{number}")
    Poster { api, id: api.post_json<Made>("/studies", home).id }
  })

  for crowd in [loggers, installers] {
    for apart in [1s, 4s, 2m, 10m] { check_crowd(crowd, apart, bystander) }
  }

  _ = exec.stop(server, :kill, 0s)
}
