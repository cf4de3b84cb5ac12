# Notes

## Rules that must always hold
1. A promise that no response exercised is never marked as kept.
2. A promise that any try's response broke is marked as broken, and the run doesn't pass. A later
   try that brings nothing never takes away what an earlier one showed.
3. An absent field, a null and an empty value are always told apart.
4. Every violation names its request, and the exact place in the response. In a listing, that's its
   own page, and its place within that page.
5. Every route that real identifiers lead to is called, and no identifier is made up. The only
   exceptions are `--sample`, too long a wait, a route that has stopped answering, and the pages
   after the one at which an incomplete listing stops.
6. Checking only reads, and nothing that the service sends can steer a request to another place. So
   every page of a listing reaches the service at the same path.
7. No request goes out while the service has asked for a wait.
8. A run that gave up on any address never exits with 0. That includes a next page's address that
   can't be followed, though one that's well formed and not a repeat never breaks `pages`.
9. A page that wasn't seen never counts as the end: no promise is kept or broken on a guess about
   what it holds.
10. However it is split and paged, a complete listing gets the same `sorted`, `unique`, `count` and
    `in` verdicts as it would in one answer.
11. No listing requests one address twice, retries aside, whether it's given whole or relative.

## Other rules

### Verdicts and the report
- Only a value that's present and not null exercises a promise: a field that was always absent or
  null is untested, even where that's allowed. So is an agreement between two nulls, a sort that
  only saw ties, and a `unique` that never saw two different keys in one list.
- A value that's compared with itself is exercised, so if an item links to the answer that it's in,
  `@.title = book.title` is kept.
- A promise that held somewhere and was broken nowhere is kept, even if other items were passed
  over. Its line counts those.
- A service that doesn't answer isn't breaking its promises. They're untested.
- A character that could drive a terminal is shown as a JSON escape, such as `\u202e`.

### Types and values
- An object may have fields that the contract doesn't list, though `=` compares them too.
- An `int` is written without a point or an exponent, at any size. A `date` is YYYY-MM-DD, and a
  `timestamp` is RFC 3339, with its T and a whole offset.
- Numbers compare by exact value, and never equal a text. Timestamps sort by their instant, but they
  and UUIDs have to be spelled alike to be equal.
- A number whose exponent has over 15 digits never matches a `count`, and a sort steps over it as
  "of another type".
- A shape can't contain itself, and a type can nest 1,000 deep. Use `any` for the rest of a tree.

### `sorted`, `unique` and `count`
- A sort or a `unique` steps over items whose key is absent or null, apart from `nulls first|last`.
- A later sort key is checked between all items that tie on the earlier ones, even if they aren't
  neighbors. There a null ties with a null, and an absent key with an absent one. An item is
  reported if it's out of order with the nearest such item before it.
- A list that's absent or null, or inside an object that is, breaks a `count` of any number but 0.
  With 0 it's passed over, since null isn't empty.

### Agreements
- In an agreement or a sort, a field of a null or absent object counts as null or absent. Only the
  first difference between two values is reported.
- With `[*]` on the right of a `=`, two of the items that link to an answer are compared with every
  value there: the first that has something to compare, and the first that differs from it. The
  others get their verdicts from two values, picked in the same way. So every offender on either
  side is named, but a report doesn't list, or count, every pair.
- A `=` with `[*]` passes over a list that's absent, null or empty, so only its type can object.
- A list that's absent, null or empty breaks an `in`. The line names the first place of each kind
  that had no value to compare.

### Links and identifiers
- An identifier is a number, or a text that isn't empty. It's sent percent-encoded, even if it
  breaks its own type. So a slash in one is sent as `%2F`, since real ones have them.
- An identifier that would name another path, such as `..`, isn't safe to send. Nor is one that a
  server might decode into that or into a NUL, such as `%2e%2e`.
- A path can't have a parameter inside a percent escape, as `/a%{id}` does. Write `%25` for a `%`.
- Each route is called once for each address, one request at a time. But a page that's reached by
  address is requested by each listing that leads to it, and once more if a link does. Data that
  changes between two requests shows as a broken link or agreement.
- If several sets of identifiers spell one address, as in `/{a}-{b}`, it's requested once, and each
  page of its listing passes on every set. A link judges an item once for each address that they
  take it to.
- An address that's left out uses up a place in `--sample`. Those beyond it are "not sampled". One
  that can't be followed uses up none, and is counted once for each listing that gives it.

### Listings
- A listing is finished before its route's next one starts.
- Only the list that `pages` names spans pages. Any other, even one inside its items, is sorted,
  unique and counted within its own answer.
- A page's parameter goes at the end of the query, and its name and value are percent-encoded. The
  contract is refused if a name in the path's query decodes to it. Page numbers start from 0 or
  more.
- A cursor's type can't be `any`. A cursor has been used if it would be sent as the same text, so
  1.0 isn't 1. Two pages' items are equal as they are for `=`.
- A cursor or an address that has been used, or a malformed address, breaks `pages` even if its
  page's list breaks its type. One that breaks its own type doesn't. The same goes for leaving out
  an address that can't be followed.
- If any page of a listing has items, no line tells of its other pages' absent, null or empty lists,
  apart from their types. A page that has no items still counts in "5 items on 3 pages". If no page
  has the list at all, a `count` judges each as it would a lone answer.
- A `pages` promise is shown with its listing's last request, and a kept `in` with the page that has
  the match.
- A spanning `sorted` or `unique` passes over the rest of an incomplete listing once, beside what it
  finds in the items that came.

### Addresses
- A route at `/` has the URL's path just as it's written, with or without a query. The report names
  its requests from `/` all the same, as in `GET /?page=2`.
- The query of the command's URL goes with every request, even if it has a page's parameter. A next
  page's address that repeats one of its parameters doesn't send it twice, and one that gives it
  another value can't be followed.
- Beside its host and path, a next page's address has to have the scheme and port of its listing's
  first page, and no user name. The host's case, a default port, `.` and `..`, and escapes in the
  path may differ. A fragment or an empty query is dropped.
- An address can't be followed if it can't be sent as it's written: if it has a backslash, `"`, `<`,
  `>` or anything but ASCII. Nor can one like `orders?page=2`.
- A host is malformed unless, with its escapes decoded, it's a name or an IP address that all
  programs read alike. So `a..b` and `127.1` are, and so is the empty host of `http:///a`. A text
  with no `//` before its path has no host. U+0080 to U+009F are control characters too.
- An address has been requested if its query is spelled the same, so `?a=%62` isn't `?a=b`.

### Tries and waits
- A timeout, a lost connection or a 429 is tried up to three times, and then counts as unanswered.
  So 429 can't be promised. Any other status is an answer, and a redirect isn't followed.
- The service may see more than three tries, since the HTTP client resends one by itself if a
  connection that it had kept open is closed. The client uses no proxy.
- A body that breaks off is only asked for again if its status is the promised one, and is a 2xx or
  a redirect. The part that came is no evidence. A body whose gzip is damaged is treated alike. A
  response whose headers break off or are malformed has no status, and counts as a lost connection.
- A route that promises no body has answered once it sends its status, even if it then stalls. So
  each of its addresses can take three timeouts.
- The requests that count toward a route's five are just those that the report lists as unanswered.
  So a 429 counts if no try got another status, and so does a body that can't be had, if the route
  promises one.
- A date in `Retry-After` is measured from the response's own `Date`, if it has one, since the two
  clocks may differ. Of several waits in one response, the longest counts. Only a 429 can ask for
  one, and not if its headers are cut off, malformed or over 256 KiB, since the HTTP client then
  doesn't pass them on.
- A service that asks for a short wait again and again is waited for each time.

### Bodies
- A body is only evidence if it's JSON and came with the promised status. Its content type isn't
  checked.
- A body that repeats a name in an object, or has half of a surrogate pair, breaks "the body is
  JSON". That goes for a field that the contract doesn't list too.
- If only the connection's closing ends a body, and it's empty or the start of some JSON, it may
  have been cut off, and counts as unanswered. Any other is judged, over http or https, with or
  without TLS's `close_notify`.
- A body over 1 GiB or 10,000 levels deep can't be read, and counts as unanswered. Its first 1 GiB
  is still fetched.
- Every body stays in memory until the report. A list of digits takes about 75 times its size.
