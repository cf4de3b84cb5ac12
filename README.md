# Live Contract Checker

`contract-check` is for a team that depends on another team's JSON service, and wants a warning when
that service stops keeping its promises. You write the promises down in a small file, the contract:
which routes there are, what their fields hold, how their lists are sorted, and how they link to
each other. The command calls the running service, takes real identifiers from its listings to reach
the other routes, and checks that the answers agree. It only sends GET requests.

## Try it

You need Stet and Python 3. From the top of this project, these commands build the program, start a
small bookshop service that has drifted from [its contract](example/bookshop.contract), check it,
and stop it again.

    stet build
    python3 example/bookshop.py 8123 --drifted &
    sleep 1
    tmp/main example/bookshop.contract http://127.0.0.1:8123
    kill $!

Here are some lines of the report. In them, `$` is the body of an answer, `[*]` is each item of a
list, and `@` is one item.

    books: GET /books (1 request)
      kept      $.items[*].published is nullable date  (GET /books; 2 checked, 1 null)
      untested  $.items is sorted by @.id, where @.title ties
                GET /books: $.items has no tie for this key to break
      broken    $.items[*] agrees with book
                GET /books: $.items[1].published is null, but in GET /books/3, $.published is absent

    28 kept, 3 broken, 3 untested (7 requests)

A promise is **broken** if any answer went against it, and each such violation is shown with its
request and its place in the answer. It's **kept** if some answer bore it out and none broke it.
Otherwise it's **untested**, and the report says why. This run exits with 1, since something is
broken. Without `--drifted`, the bookshop breaks nothing, and the run exits with 0.

## Running it

    contract-check [options] CONTRACT URL

The program is tmp/main after `stet build`, and calls itself `contract-check`. CONTRACT is the
contract's file, and URL is the address that the service's routes are below.

| Option | |
|-|-|
| `--sample N` | Make at most N requests to each route, pages included. Without it, every identifier is followed while the service keeps up, so use it on a large service, or one whose links never end |
| `--timeout TIME` | How long to wait for each answer (10s by default) |
| `--strict` | Fail if a promise is untested |
| `--all` | List every violation, and not just each promise's first five |

If the environment variable `SERVICE_TOKEN` is set, it's sent as a bearer token, over https or to
this machine. If it's set but empty, nothing is sent, and the run exits with 2.

After a 429 with `Retry-After`, no request goes to any route until that time has passed. If that's
over 120 seconds, nothing more is sent. A route also gets no more once five of its requests in a row
have gone unanswered, and a listing gets no more after 10,000 pages. The addresses that the run
gives up on are **left out**. The report has a line about them for each route and cause, and
promises count them as "not sent". A next page's address that can't be followed is left out too, as
below.

| Exit code | |
|-|-|
| 0 | Nothing is broken, every request was answered, no address was left out, and with `--strict` no promise is untested |
| 1 | A promise is broken |
| 2 | The contract, the command line or the token is wrong, or the report couldn't be written |
| 3 | Nothing is broken, but a request wasn't answered, an address was left out, or with `--strict` a promise is untested |

An address that's beyond `--sample`, or whose identifier isn't safe to send, isn't requested, but
doesn't count as left out. So the run can still exit with 0.

## Writing a contract

    # A shape names a type, for use further down.
    shape Book = {
      id: int
      title: nonempty text
      subtitle: optional text
      published: nullable date
    }

    route books GET /books {
      body { items: list of Book, total: int }
      sorted $.items by @.published descending nulls last, @.title ignoring case
      unique $.items by @.id
      count $.items = $.total
      link $.items[*] to book(id: @.id) { @.title = book.title }
    }

    route book GET /books/{id} {
      body Book
      link $ to books { @.id in books.items[*].id }
    }

    route no_such_book GET /books/0 { status 404 }

A route has `status` (200 if it's left out), then `body`, and then its other promises. All are
optional, and routes may come in any order. A `{parameter}` can be in the path or the query.

**Types** are `text`, `int`, `number`, `bool`, `date`, `timestamp`, `uuid`, `any`,
`one of "a" | "b"`, `list of TYPE`, `{ name: TYPE, "other name": TYPE }` and shapes. A value has to
be present and not null, and may be empty. Three words, in this order, each change one of those:

| Word | The value |
|-|-|
| `optional` | may be absent |
| `nullable` | may be null |
| `nonempty` | may not be `""`, `[]` or `{}` |

**Places** start from `$`, the body, or `@`, the current item. They go on by `.name`,
`["other name"]`, and `[*]` for each item of a list. A place has to be in the body's type.

| Promise | Meaning |
|-|-|
| `pages LIST by …`, `pages LIST through PLACE` | The list comes in pages, as below |
| `sorted LIST by KEY, …` | After a key can come `descending`, `ignoring case`, and `nulls first` or `nulls last`, in that order |
| `unique LIST by KEY` | No two items have the same key |
| `count LIST = PLACE` | The number there is the list's length. After it can come `per page` |
| `link ITEMS to ROUTE(name: @.field, other: {parameter})` | Each item's identifiers lead to an answer with that route's status. `{parameter}` passes on one of this route's own |
| `@.field = ROUTE.field`, in a link's braces | The two are equal. With `[*]` on the right, each one there is |
| `@.field in ROUTE.list[*]`, in a link's braces | The value is one of those |

Texts sort by their bytes, and not by a language's rules. So a service that puts "é" before "f"
breaks `sorted`, even ignoring case. NOTES.md has the finer rules.

### Listings in pages

A route can have one `pages`. It names the list, and either a query parameter, which may be quoted,
or the place of the next page's address.

| Promise | The parameter | The last page has |
|-|-|-|
| `pages $.data by cursor = $.next` | Is left off at first, and is then the previous page's `$.next` | An absent, null or empty cursor |
| `pages $.data by page from 1` | Is the page's number | No items |
| `pages $.data by skip as offset` | Is the number of items so far | No items |
| `pages $.data through $.next` | There's none. Each later request is to the address at the previous page's `$.next` | An absent, null or empty address |

An address has the type `text`. It may be a whole URL, a path from `/` or a query from `?`, and a
relative one is read as a browser would. Its query replaces the previous page's, and is sent as it's
written. **It's only followed if it has the host and the path of the listing's first page,** so that
a service can't send the check, or its token, anywhere else. If URL is `https://shop.example/v1`,
then `/orders` can go on to `/v1/orders?page=2`, but not to `/v1/orders/page/2`.

An address that can't be followed is the checker's limit, and breaks no promise. It counts as left
out, even under `--sample`, and `pages` passes over its listing without quoting it. But one that has
a space, a control character, or a malformed host or port is *malformed*, and breaks `pages`.

**A report can show a key that's in an address.** A broken `pages` quotes an address that's
malformed or repeated, query and all. So does a link or an agreement that names the address's field.

A list that's paged by number or offset can't be `nonempty`, unless it, or an object that holds it,
is `optional` or `nullable`. No page could end it.

Each address of the route starts its own listing, and each page's status, types and links are
checked. A listing is one list: `sorted`, `unique` and `count` on it span its pages, and so does its
`[*]` on the right of `in` or `=`. Each page's total is compared with the whole length, unless the
`count` ends with `per page`. A link reads its status, and any other place, on the first page. A `=`
or an `in` can't have the paged list itself on either side, or an object that holds it.

`pages` is kept by a listing that ends after two or more pages. It's broken by a cursor or an
address that the listing has already used, or by a malformed address. By number or offset, it's
broken by a page with the same items as the one before. That has a limit: a sound listing with two
equal pages in a row, such as `[0, 0]` and `[0, 0]`, breaks it too, and a service that goes round a
longer circle is followed for all 10,000 pages.

A listing is **incomplete** if it stops like that, at an address that can't be followed, or at a
page that's unanswered, left out, not sampled, of the wrong status or not JSON, or whose list,
cursor or address, or an object that holds them, breaks its type. Then `sorted`, `unique` and `=`
judge the items that came. A spanning `count` can only be broken, by too many items, and `in` can
only hold. The rest is passed over as "in an incomplete listing".

## How sure it is

`stet prove` checks the proofs, and `stet test --scripts` runs the tests.

### What is proved

The proofs start from a contract and answers that have already been read, and end at the lines of
the report. They don't rule out a crash, or a run that never ends.

- A promise is marked broken exactly when a violation of it was found. It's never marked kept unless
  an answer bore it out.
- A body only counts if it's JSON and came with the promised status.
- A type, a `=` and the wording of a violation never take an absent field, a null and an empty value
  for one another.
- A violation of a type, a sort, a `unique`, a `count`, a `=` or an `in` names its request and the
  place of the value at fault.
- `unique` reports every repeated key, and nothing else. `sorted` reports each item that's out of
  order with the last one that it can be compared with. With `--all`, a `=` that has `[*]` on its
  right names every value there that differs.
- A listing that stops before its last page never keeps `pages` or a `count` across its pages, and
  never breaks an `in` on its items.
- Every request is a GET that follows no redirect. It goes to a route that needs no identifier, or
  to where an earlier answer leads. An identifier can't add a `/`, `?`, `#`, `&` or `=` to its
  address, and a next page's address can only change the query.
- Without `--sample`, every address that an answer leads to is requested or left out. With it, no
  route gets more requests than it allows.
- A request gets at most three tries, and none starts until the last wait that the service asked for
  is over.
- Given the report, the exit code is 0 exactly when the table above says so, and likewise 1.

### What is only tested

- Reading the contract, the options, the token, and each HTTP response with its JSON and its
  `Retry-After`.
- Which values fit a type such as `date`, and how two values compare.
- That a sound service has its promises kept, and not left untested.
- That those comparisons find all disorder in a list.
- Which promises span pages, that a listing gets the same verdicts however it's split, and noticing
  a cursor or a page that comes twice, or a page that breaks its type.
- Which identifiers are unsafe to send, which addresses are malformed or can't be followed, and
  joining an address to URL.
- That all routes share one wait, and which tries are repeated.
- How the command joins these steps, and the rest of the report's wording and counts.

### What it can reach

The limits in package.stet are enforced as the program is built and as it runs. It reads no file but
the contract, and connects only to URL's host.

They allow one exception to Stet's safe defaults, `web.any_plaintext_address`. The library takes an
empty `SERVICE_TOKEN` for an unset one, and can only be made to tell them apart for a plain http URL
by that call. Only src/empty_token.stet may make it, and that module returns just a yes or a no. The
code that makes the real credential can't, so the token never goes to another machine in the clear.
