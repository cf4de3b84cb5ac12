// The service that's being checked. This is the only module that calls it.
import backoff
import gzip
import json
import tasks
import time
import web
import ./address
import ./contract { Status }
import ./reply { Reply }
import ./token

pub type Service { api: web.Client, pause: Pause = :until(MonotonicTime.distant_past()) }

// How long the service has asked to be left alone. It holds for every route.
type Pause = until(MonotonicTime) | for_good

const too_many_requests: u16 = 429
const longest_wait = 120s

pub fn at(url: Url, timeout: Duration) -> Service {
  auth = token.from_env(url)
  headers: List<(Text, Text)> = [("accept", "application/json"), ("accept-encoding", "gzip")]
  Service { api: web.Client { site: web.site(url), auth, timeout, headers } }
}

pub fn Service.site(self) -> web.Site { @api.site }

// `promised` is the route's status. Returns none, and sends nothing, once the service has asked for
// too long a wait.
pub fn Service.get(edit self, path: Url, promised: Status) -> Reply? {
  claim before web.Client.send(_, sent, _) { sent == address.for_client(path) }
  claim before web.Client.send(_, _, call) { call.method == "GET" and call.max_redirects == 0 }
  claim if result is some(reply) and reply.status is none { reply.body is :missing(_) }
  claim (result is none) == (old @pause is :for_good)

  // A try that breaks the promise of a status is the answer, and is the last.
  claim every web.Client.send(_, _, _) returned tried {
    if breaks(tried, promised) { result is some(reply) and reply.status == tried.status() }
  }

  claim before web.Client.send(_, _, _) {
    every web.Client.send(_, _, _) returned tried { not breaks(tried, promised) }
  }

  // The reply has a status just if some try brought one, and it's one that a try brought.
  claim every web.Client.send(_, _, _) returned tried {
    if brings_status(tried) { result is some(reply) and reply.status is not none }
  }

  claim if result is some(reply) and reply.status is not none {
    any web.Client.send(_, _, _) returned tried {
      brings_status(tried) and tried.status() == reply.status
    }
  }

  // The client's own retries would only wait within one call, and hide all but the last try.
  var retries = backoff.Backoff(max_attempts: 3)
  var latest = unzipped(try @send(path))
  var answer = reply_from(latest)
  while is_worth_retrying(latest, promised) and @pause is not :for_good and retries.wait() {
    invariant every web.Client.send(_, _, _) returned tried {
      (not breaks(tried, promised) or tried.status() == latest.status())
        and (not brings_status(tried) or answer.status is not none)
    }

    invariant not brings_status(latest) or answer.status == latest.status()
    invariant answer.status is none or any web.Client.send(_, _, _) returned tried {
      brings_status(tried) and tried.status() == answer.status
    }

    next = unzipped(@send(path) else break)

    // A try that reached the service says more than a later one that didn't, and one that brought a
    // status says more than a later one that brought none.
    if next is :not_sent(_) and latest is not :not_sent(_) { continue }
    latest = next
    later = reply_from(latest)
    if later.status is not none or answer.status is none { answer = later }
  }

  answer
}

spec fn breaks(tried: web.SendResult, promised: Status) -> Bool {
  tried.status() is some(status) and status != promised and status != 429
}

spec fn brings_status(tried: web.SendResult) -> Bool {
  tried.status() is some(status) and status != 429
}

// Makes one try, as soon as the service allows it.
fn Service.send(edit self, path: Url) -> web.SendResult? {
  // Nothing goes out until the pause is over, and each try's request for a wait is the new pause.
  claim before web.Client.send(_, _, _) {
    old @pause is :until(end) and last wait_until(waited) returned _ and waited == end
  }

  claim every web.Client.send(_, _, _) returned tried { identical(result, some(tried)) }
  claim if result is some(tried) {
    any requested_wait(asked, _) returned wait {
      identical(asked, tried) and match wait {
        none => @pause == old @pause
        some(length) => last pause_for(given) returned pause and given == length and @pause == pause
      }
    }
  }

  match @pause {
    :for_good => return none
    :until(end) => wait_until(end)
  }

  // `truncate_body` keeps the headers of a 429 whose body breaks off. `decompress` would lose them
  // if its gzip is damaged, so that's left to `unzipped`. If only the connection's closing ends a
  // body, its JSON tells whether it's whole, over https as over http.
  call = web.Request { max_body: json.max_size, truncate_body: true, allow_close_delimited: true }
  result = @api.send(address.for_client(path), call)
  if requested_wait(result, Clock.now()) is some(wait) { @pause = pause_for(wait) }

  result
}

fn pause_for(wait: Duration) -> Pause {
  claim (result is :for_good) == (wait > 120s)
  claim if result is :until(end) { last Clock.monotonic() returned now and end == now + wait }

  if wait > longest_wait { :for_good } else { :until(Clock.monotonic() + wait) }
}

fn wait_until(end: MonotonicTime) {
  claim last Clock.monotonic() returned now and now >= end

  loop {
    now = Clock.monotonic()
    if now >= end { return }
    if tasks.sleep(end - now) is not :woke { panic("nothing cancels a check") }
  }
}

// The wait that a 429 asks for. A date is on the service's clock, which may not agree with ours.
fn requested_wait(result: web.SendResult, now: Moment) -> Duration? {
  :response(response) = result else return none
  if response.status != too_many_requests { return none }

  sent_at = time.parse_http(response.header("date") else "", now) else now
  response.headers.all("retry-after")
    .filter_map(each => time.parse_retry_after(each, sent_at))
    .max()
}

// Undoes a body's gzip. A 429 is left as it is, since only its headers matter.
fn unzipped(take tried: web.SendResult) -> web.SendResult {
  claim result.status() == (old tried).status()

  if edit tried is :response(response)
      and response.status != too_many_requests
      and has_gzip(response) {
    response.body = gzip.decompress(response.body, max_output: json.max_size) catch e {
      return if e is :too_big {
        :too_large(response.status, :decompressed)
      } else {
        :truncated(response.status, :bad_gzip)
      }
    }
  }

  tried
}

fn has_gzip(response: web.Response) -> Bool {
  [encoding] = response.headers.all("content-encoding") else return false
  encoding.lower_ascii() is "gzip" | "x-gzip" and not response.truncated and response.body.size > 0
}

// Trying again after a wrong status would hide a promise that's only broken now and then.
fn is_worth_retrying(result: web.SendResult, promised: Status) -> Bool {
  match result {
    :response(response) =>
      response.status == too_many_requests and response.header("x-should-retry") != "false"
    :truncated(status, _) => status == promised and status < 400
    :not_sent(reason) => not reason.is_lasting()
    :lost(_) | :timed_out => true
    :too_large(_, _) | :invalid(_) | :canceled(_) => false
  }
}

fn reply_from(result: web.SendResult) -> Reply {
  if result.status() == too_many_requests {
    return Reply { status: none, body: :missing("the service asked for fewer requests (429)") }
  }

  :response(response) = result
    else return Reply { status: result.status(), body: :missing(result.describe()) }
  if response.truncated {
    problem: Str = if response.body.is_empty() { "broke off" } else { "is over 1 GiB" }
    reason = "responded with {response.status}, but its body {problem}"
    return Reply { status: response.status, body: :missing(reason) }
  }

  Reply { status: response.status, body: reply.parse_body(response.body, response.maybe_truncated) }
}
