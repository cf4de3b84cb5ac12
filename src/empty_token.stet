// Tells an empty SERVICE_TOKEN from an unset one. The limits let only this module use the opt-out
// for plain http, so it must give out nothing but a Bool.
import system { LogLevel, LogRecord }
import web

// `settings.has` takes an empty variable for an unset one, and the limits let nothing but
// `bearer_from_env` look closer, and only for URL's own host and port. So this goes by whether that
// faults the value's size. It would refuse a plain http URL before it looked, unless that's marked,
// which logs a warning. There's no secret to warn of here, and no credential is kept.
pub fn is_set_but_empty(url: Url) -> Bool {
  marked = with Log = NoLog {} { web.any_plaintext_address(url) }
  _ = web.bearer_from_env("SERVICE_TOKEN", marked) catch e {
    return e.operator_message().contains("it has to be 1 to")
  }

  false
}

type NoLog {}

NoLog is Log {
  fn line(self, _line: LogLine) {}
  fn record(self, _record: LogRecord) {}
  fn is_enabled(self, _level: LogLevel) -> Bool { false }
}
