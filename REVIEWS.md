# Reviews

## 2027-01-07, at c630e88

Ran the built program against a scripted service. Tried: all four forms of `pages`, with odd cursors,
addresses, route paths and command URLs; random listings against a separate model of `sorted`,
`unique` and `count`; 45 odd identifiers; 12,000 requests, most with damaged bodies; stalls, cut
responses, gzip and 429s; bodies 9,990 deep, 200,000 fields wide and 300,000 items long; and a
contract that's cut short, piped in or reached through a link. Nothing panicked, and the model agreed.

### Bugs

ORIGIN is the service's scheme, host and port.

**1. A paged route at `/` is sent to another path, so a sound service is reported as broken.**

    route o GET / { body { data: list of int, next: nullable text } pages $.data by cursor = $.next }

The URL is `ORIGIN/v1/orders`. `/v1/orders` is `{"data":[1],"next":"b"}`, `/v1/orders?cursor=b` is
`{"data":[2],"next":null}`, and anything else is a 404.
- Right: those two requests, every promise kept, and exit 0. README.md says that a page's address
  only has one more parameter. `pages $.data through $.next` with `"?c=b"` does stay at `/v1/orders`.
- Seen: `/v1/orders`, and then `/v1/orders/?cursor=b`, with a slash added. The status is broken with
  `GET /?cursor=b: the status is 404`, and it exits with 1.
- `by page from 1` and `by skip as offset` get the slash from their first page on.
- The reverse happens too. With `GET /?page=0`, `through`, and a `next` of `"ORIGIN/v1/orders/"`, the
  service sees `/v1/orders/?page=0` and then `/v1/orders`. That's neither the address that was given,
  nor the first page's path.

**2. A status that came is forgotten if a later try gets none.** The contract is `route h GET /h {}`,
with `--timeout 300ms`. The first try gets a 200 with `Content-Length: 10`, two bytes, and a stall.
The next two get nothing, or a 429.
- Right: the status is kept, and it exits with 0, as it does if all three tries stall after their
  200. NOTES.md says "A route that promises no body has answered once it sends its status, even if it
  then stalls."
- Seen: the status is untested with `GET /h: the answer didn't arrive`, the request is listed under
  "No whole answer came for", and it exits with 3.

### For the owner to decide

Each was seen, and most are in README.md or NOTES.md as intended.

A run can pass although something is wrong:
- A `=` on an incomplete listing is kept, and its line doesn't say that pages were missed, as those
  of `sorted` and `unique` do. With `@.id = d.x[*]`, `--sample 1`, and a value that differs on page 2,
  it reads `kept … 1 checked`.
- An identifier that's "not safe to send", such as `a/./b` or `a;..`, is never requested. If another
  item's link holds, the run exits with 0, even with `--strict`. Is that giving up, under rule 8?
- `@.id = d.x[*].p` passes over a `d.x` that's empty, null or absent. `@.a.n = d.a.n` sees no
  difference between `"a": null` and `"a": {"n": null}`.
- `unique` takes one `uuid` in upper and lower case for two, and likewise one `timestamp` with `Z`
  and with `+00:00`.
- A 500 whose headers break off is tried again and forgotten. A 429 whose headers break off after
  `Retry-After: 3` is tried again within 0.1 s.

A sound service is reported as broken:
- Its next page is `/orders/page/2` (the open question in NOTES.md), `orders?page=2`, `?q=é` or
  `?f={"a":1}`. A browser would follow all four.
- Each page has its own side list, as in `link $.data[*] to l { @.a in l.included[*] }`. Page 2's
  items are looked for in page 1's `included`.
- It's paged by number, and two pages in a row are equal, or the empty last page has a total of 0.
- The command's URL has the paging parameter, as in `ORIGIN?page=1`. The service sees
  `?page=1&page=2`, and breaks `pages` if it reads the first. In a route's path, that's refused.

Load:
- If the service closes a connection that was kept open, the HTTP client sends the request again by
  itself. So the service saw one request four times, and not three.
- 20,000 items that are each compared by `=` with one object of 20,000 fields take 18 s, though each
  differs at its second field.

## 2027-01-07, at e75c8d8

A second review of the same code, so the two bugs above still stand. Tried what the first didn't:
https; some 50 odd HTTP responses (1xx, stray bytes, chunks, encodings, `Retry-After` values); command
URLs with queries, tokens, signals and a full disk; odd timestamps, dates and UUIDs; 1,500 sorts of up
to three keys and 800 cyclic link graphs with `=` and `in`, against separate models; 12,000 random
identifiers in six paths; 5,000 damaged contracts; and 30,000 linked requests, 2,000 routes and
500,000 sorted items. Nothing panicked, and the models agreed.

### Bugs

**1. Over https, a whole body that ends with its connection can be thrown away, so the service can't
be checked.** The contract is `route a GET /a { body { x: int } }`. The service is Python's
`http.server` on a socket wrapped by `ssl`, and `SSL_CERT_FILE` names its authority. It answers 200
and `{"x":"bad"}` with no `Content-Length`, and closes without TLS's `close_notify`, as it does by
default. curl and Python's `urllib` both read that body.
- Right: one request, `$.x is int` is broken, and exit 1. With `{"x":1}`, exit 0. The same service
  gets those over http. NOTES.md only counts such a body as unanswered if it's empty or "the start of
  some JSON", and its rule 2 says that a promise which a response broke is marked as broken.
- Seen: three requests, every promise about the body is untested, and it exits with 3, for either
  body. The report says `responded with 200, but its body only ended because the connection closed,
  … (to accept that, set Request.allow_close_delimited)`, which no user can set.
- HTTP/1.1 with `Connection: close` does the same, and a promised 404 is said to have "broke off".
  If the service sends `close_notify`, the body is judged.

### For the owner to decide

Each was seen.

A run can pass although something is wrong:
- An empty `SERVICE_TOKEN`, as a CI job gets for a missing secret, sends no token and gives no
  warning. A service that shows strangers an empty listing then exits with 0, without `--strict`.
- An item whose `id: text` is `""` leads nowhere. If another item's link holds, the run exits with 0,
  even with `--strict`. The line does count it, as "1 empty".

Requests:
- An identifier that breaks its type is still sent, though such a cursor isn't. With `id: int`,
  `{"id":"export"}` calls `/orders/export`, and the link is kept. Is that steering, under rule 6?
- Over http, a body that's cut off by the connection's closing isn't asked for again, so one such
  fault exits with 3. With a `Content-Length`, the same cut gets up to three tries.
- `http_proxy` and `HTTP_PROXY` are ignored, so a service that's only reached by a proxy is
  unanswered.

The report:
- A key in the command's URL is printed if a broken `pages` quotes an address that repeats it, as
  with `ORIGIN?key=SECRET` and a `next` of `"http://internal/o?key=SECRET&p=2"`.
- A broken `=` shows the first 100 bytes of each text, so two that differ later can read the same.
- A route is "not called, as no identifier was found for it" when one was found, but wasn't safe.

Load:
- A shape is copied wherever it's used. With 20 shapes that each have two optional fields of the one
  before, the body `{}` takes 31 s and 7.6 GiB, and gives 3 million untested promises.
