// Reads the address that a page gives for the next. The service only gets to choose its query.
import url
import web
import ./address

// Returns the request that `given` stands for, in the listing at `site` that starts at `first`.
// That's none if it can't be sent as it's written, or is at another host or path.
pub fn resolve(site: web.Site, first: Url, given: Str) -> Url? {
  claim if result is some(next) { has_path_of(Str(next), Str(first)) }

  // Every page has the first one's path, so reading from that is reading from the page itself.
  own = site.address_of(address.for_client(first)) else panic("the first page was sent")
  own_path = (Url.raw_parts(own) else panic("a request's address is a URL")).path
  request = try request_at(site, own, own_path, given)
  (path, query) = (Str(first).cut('?').0, Str(request).cut('?').1 else "")
  if query.is_empty() { Url.inside("/", path) } else { Url.inside("/", "{path}?{query}") }
}

// Whether two requests differ only in their queries.
pub spec fn has_path_of(next: Str, first: Str) -> Bool { next.cut('?').0 == first.cut('?').0 }

// Whether the address has a space, a control character, or a malformed host or port.
pub fn is_malformed(given: Str) -> Bool {
  if given.chars.any(c => c is '\u{0}'..=' ' | '\u{7f}'..='\u{9f}') { return true }

  // `raw_parts` also refuses a backslash or an odd scheme, so it only gets a start that has a host.
  start = given.cut('\\').0
  (scheme, some(_)) = start.cut_text("//") else return false
  if Url.raw_parts("{scheme}//host")?.host is none { return false }

  host = Url.raw_parts(start)?.host else return true
  not host.is_empty() and Url.host_kind(host.percent_decode() else host) is none
}

// Returns what follows the site's URL in `given`, if that has the host and the path of `own`.
fn request_at(site: web.Site, own: Str, own_path: Str, given: Str) -> Url? {
  has_scheme = (try Url.raw_parts(given)).scheme is not none
  if not (has_scheme or given.starts_with("/") or given.starts_with("?")) { return none }
  if not given.is_ascii() { return none }

  whole = try url.resolve_as_written(own, given)
  parts = try Url.raw_parts(whole)
  if parts.userinfo is not none or names(parts.path) != names(own_path) { return none }

  // This compares the scheme, the host and the port, and leaves out the site's own query.
  site.path_to("{try parts.scheme}://{parts.host_and_port}{own_path}?{parts.query else ""}")
}

// A path's parts. They're decoded, since a service may write as `@` what it was sent as `%40`.
fn names(path: Str) -> List<Text> {
  path.trim_prefix("/").split('/').map(part => part.percent_decode() else part)
}
