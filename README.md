# Live Contract Checker

`contract-check` holds a running JSON service to a written contract. It calls the listings, takes
real identifiers from them to reach the other routes, and checks that the answers agree. Each
promise is reported as **kept**, **broken** or **untested**, with the request that shows it.

## Try it

    stet build
    python3 example/bookshop.py 8123 --drifted &
    sleep 1
    tmp/main example/bookshop.contract http://127.0.0.1:8123
    kill $!

Part of the report:

    books: GET /books (1 request)
      kept      $.items[*].published is nullable date  (GET /books; 2 checked, 1 null)
      untested  $.items is sorted by @.id, where @.title ties
                GET /books: $.items has no tie for this key to break
      broken    $.items[*] agrees with book
                GET /books: $.items[1].published is null, but in GET /books/3, $.published is absent

## Running it

    contract-check [options] CONTRACT URL

| Option | |
|-|-|
| `--sample N` | Make at most N requests to each route, pages included. Without it, every identifier is followed while the service keeps up, so use it on a large service, or one whose links never end |
| `--timeout TIME` | How long to wait for each answer (10s by default) |
| `--strict` | Fail if a promise is untested |
| `--all` | List every violation, and not just each promise's first five |

If `SERVICE_TOKEN` is set, it's sent as a bearer token, over https or to this machine. If it's set
but empty, nothing is sent, and the run exits with 2.

After a 429 with `Retry-After`, no request goes to any route until that time has passed. If that's
over 120 seconds, nothing more is sent. A route also gets no more once five of its requests in a row
have gone unanswered, and a listing gets no more after 10,000 pages. Each route's addresses that
were left out get one line in the report for each cause, and promises pass over them as "not sent".
A next page's address that can't be followed is left out too, as below.

| Exit code | |
|-|-|
| 0 | Nothing is broken, every request was answered, and no address was left out |
| 1 | A promise is broken |
| 2 | The contract, the command line or the token is wrong, or the report couldn't be written |
| 3 | Nothing is broken, but a request wasn't answered, an address was left out, or with `--strict` a promise is untested |

An address that's beyond `--sample`, or whose identifier isn't safe to send, isn't requested, but
doesn't count as left out. So the run can still exit with 0.

## Writing a contract

    # A shape names a type, for use further down.
    shape Book = {
      id: int
      title: nonempty text
      subtitle: optional text
      published: nullable date
    }

    route books GET /books {
      body { items: list of Book, total: int }
      sorted $.items by @.published descending nulls last, @.title ignoring case
      unique $.items by @.id
      count $.items = $.total
      link $.items[*] to book(id: @.id) { @.title = book.title }
    }

    route book GET /books/{id} {
      body Book
      link $ to books { @.id in books.items[*].id }
    }

    route no_such_book GET /books/0 { status 404 }

A route has `status` (200 if it's left out), then `body`, and then its other promises. All are
optional, and routes may come in any order. A `{parameter}` can be in the path or the query.

**Types** are `text`, `int`, `number`, `bool`, `date`, `timestamp`, `uuid`, `any`,
`one of "a" | "b"`, `list of TYPE`, `{ name: TYPE, "other name": TYPE }` and shapes. A value has to
be present and not null, and may be empty. Three words, in this order, each change one of those:

| Word | The value |
|-|-|
| `optional` | may be absent |
| `nullable` | may be null |
| `nonempty` | may not be `""`, `[]` or `{}` |

**Places** start from `$`, the body, or `@`, the current item. They go on by `.name`,
`["other name"]`, and `[*]` for each item of a list. A place has to be in the body's type.

| Promise | Meaning |
|-|-|
| `pages LIST by …`, `pages LIST through PLACE` | The list comes in pages, as below |
| `sorted LIST by KEY, …` | After a key can come `descending`, `ignoring case`, and `nulls first` or `nulls last`, in that order |
| `unique LIST by KEY` | No two items have the same key |
| `count LIST = PLACE` | The number there is the list's length. After it can come `per page` |
| `link ITEMS to ROUTE(name: @.field, other: {parameter})` | Each item's identifiers lead to an answer with that route's status. `{parameter}` passes on one of this route's own |
| `@.field = ROUTE.field`, in a link's braces | The two are equal. With `[*]` on the right, each one there is |
| `@.field in ROUTE.list[*]`, in a link's braces | The value is one of those |

Texts sort by their bytes, and not by a language's rules. So a service that puts "é" before "f"
breaks `sorted`, even ignoring case. NOTES.md has the finer rules.

### Listings in pages

A route can have one `pages`. It names the list, and either a query parameter, which may be quoted,
or the place of the next page's address.

| Promise | The parameter | The last page has |
|-|-|-|
| `pages $.data by cursor = $.next` | Is left off at first, and is then the previous page's `$.next` | An absent, null or empty cursor |
| `pages $.data by page from 1` | Is the page's number | No items |
| `pages $.data by skip as offset` | Is the number of items so far | No items |
| `pages $.data through $.next` | There's none. Each later request is to the address at the previous page's `$.next` | An absent, null or empty address |

An address has the type `text`. It may be a whole URL, a path from `/` or a query from `?`, and a
relative one is read as a browser would. Its query replaces the previous page's, and is sent as it's
written. **It's only followed if it has the host and the path of the listing's first page,** so that
a service can't send the check, or its token, anywhere else. If URL is `https://shop.example/v1`,
then `/orders` can go on to `/v1/orders?page=2`, but not to `/v1/orders/page/2`.

An address that can't be followed is the checker's limit, and breaks no promise. It counts as left
out, even under `--sample`, and `pages` passes over its listing without quoting it. But one that has
a space, a control character, or a malformed host or port is *malformed*, and breaks `pages`.

**A report can show a key that's in an address.** A broken `pages` quotes an address that's
malformed or repeated, query and all. So does a link or an agreement that names the address's field.

A list that's paged by number or offset can't be `nonempty`, unless it, or an object that holds it,
is `optional` or `nullable`. No page could end it.

Each address of the route starts its own listing, and each page's status, types and links are
checked. A listing is one list: `sorted`, `unique` and `count` on it span its pages, and so does its
`[*]` on the right of `in` or `=`. Each page's total is compared with the whole length, unless the
`count` ends with `per page`. A link reads its status, and any other place, on the first page. A `=`
or an `in` can't have the paged list itself on either side, or an object that holds it.

`pages` is kept by a listing that ends after two or more pages. It's broken by a cursor or an
address that the listing has already used, or by a malformed address. By number or offset, it's
broken by a page with the same items as the one before. That has a limit: a sound listing with two
equal pages in a row, such as `[0, 0]` and `[0, 0]`, breaks it too, and a service that goes round a
longer circle is followed for all 10,000 pages.

A listing is **incomplete** if it stops like that, at an address that can't be followed, or at a
page that's unanswered, left out, not sampled, of the wrong status or not JSON, or whose list,
cursor or address, or an object that holds them, breaks its type. Then `sorted`, `unique` and `=`
judge the items that came. A spanning `count` can only be broken, by too many items, and `in` can
only hold. The rest is passed over as "in an incomplete listing".

## How sure it is

What follows is proved, unless it says "only tested". The proofs start from a contract and bodies
that have been read, and end at the report's lines. They don't rule out a panic or an endless crawl.
A *real* value is one that's present and not null.

**Kept, broken or untested**
- A promise is marked broken just if it had a violation, and untested just if nothing bore it out
  or broke it. Each promise rests on its own findings, on all of them, and on no other's.
- A body is only evidence if it's JSON and came with the promised status.
- Only a real value bears out its type. Which values fit a type, such as `date`, is only tested.
- A sort key only holds where two items differ the right way on it, and tie on any earlier keys. An
  item is reported just if it's out of order with the nearest one before it that has a value for the
  key, and ties on the earlier keys. That this finds all disorder in a list is only tested, as is
  how values compare, such as by instant or without case.
- `unique` only holds where a list has two different keys, and reports just the repeats.
- `count` on one answer holds just if its number is its list's length. It's broken just by another
  length, or by a number other than 0 where the list is absent or null.
- `in` holds just if a real value has a match.
- `=` only holds for two real values that are alike all the way down, and is only broken where they
  differ. Every item that differs from a value on the right is reported. With `--all`, every value
  on the right that differs is named too.
- Whether two numbers are equal, or two whole values for `unique` and `in`, is left to the JSON
  library, and only tested. So is that a sound type, sort or `unique` is kept, and not left
  untested.
- A link holds just if the answer at the item's own address has its route's status, and its
  agreements are judged against that answer. An item is judged at each address that its request's
  identifiers take it to. That it's only judged once at each is only tested, as is that every set of
  identifiers is kept under `--sample`.
- Given the verdicts, the exit code is 0 just when the table says, and likewise 1.

**Listings**
- A listing is complete just if it reaches a last page, as the table of forms describes one, whose
  list, cursor or address doesn't break its type. Noticing such a broken type is only tested.
- Each page of a listing is at the address that the one before leads to. That a listing is finished
  before the next starts is only tested, as is that its offset and its number of pages are carried
  from page to page.
- A cursor or an address is never followed to a page that the listing has already requested with the
  same spelling. Keeping track of those pages is only tested, as is that a whole and a relative
  address come out the same.
- `pages` holds just for a complete listing of two or more pages, and is broken just where a repeat
  or a malformed address was found. Finding a repeated cursor or page rightly is only tested.
- An address only breaks `pages` if it's malformed, or its listing has requested it. Any other that
  can't be followed counts as left out. Which addresses are malformed is only tested.
- `sorted` and `unique` judge the items of all the pages that came as one list, by the rules above.
  Each violation names its own page and its place there. Naming the other item's page is only
  tested, as is that every split gives the same verdicts as one answer, by address as by cursor.
- A `count` over all pages holds just if the listing is complete, some page has the list, and the
  total is its length. An incomplete listing breaks it just by having more items.
- `in` and `=` look on every page that has items. An incomplete listing never breaks such an `in`.
  Which page is shown for one that's kept is only tested.
- Which promises span pages, and which places are read on the first page alone, is only tested.

**Absent, null and empty**
- Absent is allowed by `optional` alone and null by `nullable` alone, and `nonempty` refuses every
  empty value.
- `=` never takes one of the three for another, at any depth. `count` doesn't take an absent or
  null list for an empty one, though such a page adds no items to a listing that has the list on
  another.
- A broken `in` says whether it met an absent, a null or an empty value where it looked for a match,
  and names a place for each. It skips a page with no items if another page has some.
- A violation has different words for absent, null, `""`, `[]` and `{}`, and no other value gets
  them. Where a place is passed over, absent, null and empty have different words too.

**Places**
- Following a place in its body leads to the value that was judged, and a written place can only be
  read in one way. A selector reaches just the places that it describes. Where it stops short, as at
  a null, is only tested.
- A violation of a type, a sort, a `unique`, a `count` or an agreement is at the offending value's
  place, and says what's there. A broken `=` does so for both answers. A broken link is at its item
  or one of the item's identifiers.
- Each violation that's shown has a line with its request and its place. The place of a fault in
  the JSON itself is only tested.

**Requests**

Here an address is the part after URL. Joining the two is only tested, as is that a route at `/` has
URL's own path.

- Every request is a GET that follows no redirect. It's to a fixed route, to an address that a
  link took from an earlier answer, or to an earlier answer's next page.
- Without `--sample`, every fixed route and every address that an answer leads to is either
  requested or left out. That goes for every set of identifiers that led to the answer, and no other
  set is passed on. With `--sample`, no route gets more requests than it allows.
- A request has at most three tries. The service may see more, since the HTTP client resends a try
  by itself if a connection that it had kept open is closed.
- Retries aside, no route is called twice with one address, unless it's paged by address. There each
  listing requests its own pages. However a route is paged, no two listings start at one address.
- A try with any status but the promised one, 429 aside, is its request's answer and its last try.
  A request has a status just if one of its tries brought one, other than 429.
- A route's addresses are left out for its silence just when five requests in a row to it have gone
  unanswered. A run that left out any address doesn't exit with 0. That the service sees nothing of
  those addresses is only tested.
- No try starts until the last wait that the service asked for is over, and a wait of over 120
  seconds stops all requests. Reading the wait from `Retry-After` is only tested, as is that all
  routes share it.
- An identifier is a number or a text that isn't empty, from the item itself or its own request. An
  item always leads to an address, unless it lacks one, or has one that's not safe to send. Which
  are unsafe, such as `..`, is only tested.
- An address is the contract's path with each identifier percent-encoded, so none can add a `/`,
  `?`, `#`, `&` or `=`. A page's address has one more parameter, encoded in the same way.
- An address that a page gives can only change the query: the request has the first page's path.
  That its query is sent as written, and which addresses can't be followed, is only tested.
- The calling order leaves out no route that links can reach, and puts each one that needs an
  identifier after a route that links to it.

Also only tested: reading the contract and the token, turning each HTTP response into the status and
body that are judged, which other tries are repeated, how the command joins the steps and passes its
options on, the wording of titles and promises, the report's counts, its lines on what was passed
over, unanswered or left out, and escaping and printing its lines.

### What it can reach

The limits in package.stet are enforced as the program is built and as it runs. It reads no file but
the contract, and connects only to URL's host.

They allow one exception to Stet's safe defaults, `web.any_plaintext_address`. The library takes an
empty `SERVICE_TOKEN` for an unset one, and can only be made to tell them apart for a plain http URL
by that call. Only src/empty_token.stet may make it, and that module returns just a yes or a no. The
code that makes the real credential can't, so the token never goes to another machine in the clear.
