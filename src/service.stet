// The service that's being checked. This is the only module that calls it.
import error
import json
import settings
import web
import ./reply { Reply }

pub type Service { api: web.Client }

const too_many_requests: u16 = 429

pub fn at(url: Url, timeout: Duration) -> Service {
  auth: web.Auth? = if settings.has("SERVICE_TOKEN") {
    web.bearer_from_env("SERVICE_TOKEN", url) catch _ {
      fail error.other("SERVICE_TOKEN has to be the token alone, and URL https or on this machine")
    }
  } else {
    none
  }

  // Trying again after a 5xx would hide a promise that's only broken now and then.
  retry = web.Retry { max_attempts: 3, statuses: [too_many_requests] }
  headers: List<(Text, Text)> = [("accept", "application/json")]
  Service { api: web.Client { site: web.site(url), auth, timeout, headers, retry } }
}

pub fn Service.get(self, path: Url) -> Reply {
  claim before web.Client.send(_, sent, _) { sent == path }
  claim if result.status is none { result.body is :missing(_) }

  result = @api.send(path, web.Request { max_body: json.max_size, decompress: true })
  if result.status() == too_many_requests {
    return Reply { status: none, body: :missing("the service asked for fewer requests (429)") }
  }

  :response(response) = result
    else return Reply { status: result.status(), body: :missing(result.describe()) }
  Reply { status: response.status, body: reply.parse_body(response.body, response.maybe_truncated) }
}
