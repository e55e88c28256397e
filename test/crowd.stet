// A crowd posts batches to the built server all at once, while someone else's logger carries on.
import exec
import json { Json }
import tasks
import web
import ./built_server { sign_up, start, with_token }
import ./posting { Batch, block_length, new_study }

const batch_size = 2_000
const crowd_size = 40
const longest_wait_in_blocks = 6 * batch_size
const max_ordinary_blocks = 16  // A batch that falls in more blocks is scattered.
const noise = 2s                // The other scripts share this machine.

data Issued is Json { key: Text }

// Someone who can post readings to a study.
data Poster { api: web.Client, id: Text }

fn logger_of_new_study(installer: web.Client) -> Poster {
  id = new_study(installer)
  key = installer.post_json<Issued>("/studies/{id}/keys/logger", `{}`).key
  Poster { api: with_token(key), id }
}

fn batch(size: Int, apart: Duration) -> Batch {
  Batch.at(List.filled_by(size, index => apart * index))
}

data Post { status: Int, sent: MonotonicTime, answered: MonotonicTime }

fn Poster.post(self, readings: Batch) -> Post {
  sent = Clock.monotonic()
  status = posting.post(@api, @id, readings, headers: [("connection", "close")])
  Post { status, sent, answered: Clock.monotonic() }
}

fn Poster.keep_logging(self) -> List<Post> {
  List.filled_by(10, _ => {
    _ = tasks.sleep(30ms)
    @post(batch(1, 1s))
  })
}

// Each of the crowd posts a full batch, whose readings are this far apart. Changes are saved one at
// a time, so the logger's wait is measured in the crowd's blocks that were saved meanwhile, which
// doesn't depend on the machine's speed.
fn check_crowd(crowd: [Poster], apart: Duration, bystander: Poster) {
  readings = batch(batch_size, apart)
  blocks_each = readings.blocks()
  (posts, logged) = tasks.all(
    () => tasks.map(crowd, poster => poster.post(readings)),
    () => bystander.keep_logging(),
  )

  for own in logged {
    if own.status != 204 { panic("a bystander got {own.status}") }
    ahead = posts.count(post => post.status == 204 and own.sent < post.answered <= own.answered)
    if ahead * blocks_each > longest_wait_in_blocks {
      panic("a bystander waited for {ahead} batches of {blocks_each} blocks")
    }
  }

  check_answers(crowd, readings, posts)
}

// Only a scattered batch may be put off, and then only for another. It can be sent again.
fn check_answers(crowd: [Poster], readings: Batch, posts: [Post]) {
  blocks_each = readings.blocks()
  may_be_put_off = blocks_each > max_ordinary_blocks and posts.any(post => post.status == 204)
  for post in posts {
    if not (post.status == 204 or (post.status == 429 and may_be_put_off)) {
      panic("a batch of {blocks_each} blocks got {post.status}")
    }
  }

  put_off = posts.find_where(post => post.status == 429) else return
  if crowd[put_off].post(readings).status != 204 { panic("a batch was refused by an idle server") }
}

type Progress { has_ended: Bool = false }

fn Progress.end(edit self) { @has_ended = true }
fn Progress.is_over(self) -> Bool { @has_ended }

shared port Flood = Progress { end, is_over }

fn flood(crowd: [Poster], readings: Batch) -> List<Post> {
  posts = tasks.map(crowd, poster => poster.post(readings))
  Flood.end()
  posts
}

// Posts four times a second until the flood is over, and returns the longest wait.
fn Poster.log_through_flood(self) -> Duration {
  var longest = 0s
  while not Flood.is_over() {
    own = @post(batch(1, 1s))
    if own.status != 204 { panic("a bystander got {own.status}") }
    longest = max(longest, own.answered - own.sent)
    _ = tasks.sleep(250ms)
  }

  longest
}

fn longest_wait(crowd: [Poster], readings: Batch, bystander: Poster) -> Duration {
  with Flood = Progress {} {
    (posts, longest) = tasks.all(() => flood(crowd, readings), () => bystander.log_through_flood())
    check_answers(crowd, readings, posts)
    longest
  }
}

// A crowd that's far larger than the 512 requests that the server runs at a time can hold a logger
// up without saving anything. So this wait is timed, beside ordinary batches and scattered ones.
fn check_flood(crowd: [Poster], size: Int, bystander: Poster) {
  ordinary = longest_wait(crowd, batch(size, 1s), bystander)
  scattered = longest_wait(crowd, batch(size, block_length), bystander)
  Console.print("{crowd.size} batches of {size}: {ordinary} if ordinary, {scattered} if scattered")
  if scattered > ordinary + noise { panic("a bystander waited {scattered}, against {ordinary}") }
}

fn repeated(crowd: [Poster], times: Size) -> List<Poster> {
  crowd.flat_map(poster => List.filled(times, poster))
}

fn main() {
  server = start()
  (ann, bystander) = (sign_up("ann"), logger_of_new_study(sign_up("bo")))
  loggers = List.filled_by(crowd_size, _ => logger_of_new_study(ann))
  installers = List.filled_by(crowd_size, number => {
    api = sign_up("installer{number}")
    Poster { api, id: new_study(api) }
  })

  for crowd in [loggers[..], installers[..]] {
    for apart in [1s, 4s, 2m, block_length] { check_crowd(crowd, apart, bystander) }
  }

  cy = sign_up("cy")
  keys = List.filled_by(1_000, _ => logger_of_new_study(cy))
  for size in [max_ordinary_blocks + 1, 200] {
    check_flood(repeated(installers, 50) + repeated(keys, 3), size, bystander)
  }

  check_flood(repeated(keys, 8), 90, bystander)

  _ = exec.stop(server, :kill, 0s)
}
