// Reads the token that's sent to the service.
import error
import settings
import web
import ./empty_token

// Returns none just if SERVICE_TOKEN is unset.
pub fn from_env(url: Url) -> web.Auth? {
  // The opt-out for plain http is only reached when there's no secret.
  claim before web.any_plaintext_address(_) { last settings.has("SERVICE_TOKEN") returned false }

  if settings.has("SERVICE_TOKEN") {
    return web.bearer_from_env("SERVICE_TOKEN", url) catch _ {
      fail error.other("SERVICE_TOKEN has to be the token alone, and URL https or on this machine")
    }
  }

  if empty_token.is_set_but_empty(url) { fail error.other("SERVICE_TOKEN is set, but empty") }
  none
}
