// Reads the token that's sent to the service.
import error
import settings
import system { LogLevel, LogRecord }
import web

// Returns none just if SERVICE_TOKEN is unset.
pub fn from_env(url: Url) -> web.Auth? {
  if settings.has("SERVICE_TOKEN") {
    return web.bearer_from_env("SERVICE_TOKEN", url) catch _ {
      fail error.other("SERVICE_TOKEN has to be the token alone, and URL https or on this machine")
    }
  }

  if is_empty(url) { fail error.other("SERVICE_TOKEN is set, but empty") }
  none
}

// `settings.has` takes an empty variable for an unset one, and the limits let nothing but
// `bearer_from_env` look closer. So this goes by whether that faults the value's size. It would
// refuse a plain http URL before it looked, unless that's marked, which logs a warning. There's no
// secret to warn of here, and no credential is kept.
fn is_empty(url: Url) -> Bool {
  marked = with Log = NoLog {} { web.any_plaintext_address(url) }
  _ = web.bearer_from_env("SERVICE_TOKEN", marked) catch e {
    return e.operator_message().contains("it has to be 1 to")
  }

  false
}

type NoLog {}

NoLog is Log {
  fn line(self, _line: LogLine) {}
  fn record(self, _record: LogRecord) {}
  fn is_enabled(self, _level: LogLevel) -> Bool { false }
}
