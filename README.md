# Live Contract Checker

`contract-check` holds a running JSON service to a written contract. It calls the listings, takes
real identifiers from them to reach the other routes, and checks that the answers agree. Each
promise is reported as **kept**, **broken** or **untested**, with the request that shows it.

## Try it

    stet build
    python3 example/bookshop.py 8123 --drifted &
    sleep 1
    tmp/main example/bookshop.contract http://127.0.0.1:8123
    kill $!

Part of the report:

    books: GET /books (1 request)
      kept      $.items[*].published is nullable date  (GET /books; 2 checked, 1 null)
      untested  $.items is sorted by @.id, where @.title ties
                GET /books: $.items has no tie for this key to break
      broken    $.items[*] agrees with book
                GET /books: $.items[1].published is null, but in GET /books/3, $.published is absent

## Running it

    contract-check [options] CONTRACT URL

| Option | |
|-|-|
| `--sample N` | Make at most N requests to each route. Without it, every identifier is followed while the service keeps up, so use it on a large service, or one whose links never end |
| `--timeout TIME` | How long to wait for each answer (10s by default) |
| `--strict` | Fail if a promise is untested |
| `--all` | List every violation, and not just each promise's first five |

If `SERVICE_TOKEN` is set, it's sent as a bearer token, over https or to this machine.

After a 429 with `Retry-After`, no request goes to any route until that time has passed. If that's
over 120 seconds, nothing more is sent. A route also gets no more once five of its requests in a row
have gone unanswered. Each route's addresses that were left out get one line in the report, and
promises pass over them as "not sent".

| Exit code | |
|-|-|
| 0 | Nothing is broken, and every address was requested and answered |
| 1 | A promise is broken |
| 2 | The contract or the command line is wrong, or the report couldn't be written |
| 3 | Nothing is broken, but a request wasn't answered, an address was left out, or with `--strict` a promise is untested |

## Writing a contract

    # A shape names a type, for use further down.
    shape Book = {
      id: int
      title: nonempty text
      subtitle: optional text
      published: nullable date
    }

    route books GET /books {
      body { items: list of Book, total: int }
      sorted $.items by @.published descending nulls last, @.title ignoring case
      unique $.items by @.id
      count $.items = $.total
      link $.items[*] to book(id: @.id) { @.title = book.title }
    }

    route book GET /books/{id} {
      body Book
      link $ to books { @.id in books.items[*].id }
    }

    route no_such_book GET /books/0 { status 404 }

A route has `status` (200 if it's left out), then `body`, and then its other promises. All are
optional, and routes may come in any order. A `{parameter}` can be in the path or the query.

**Types** are `text`, `int`, `number`, `bool`, `date`, `timestamp`, `uuid`, `any`,
`one of "a" | "b"`, `list of TYPE`, `{ name: TYPE, "other name": TYPE }` and shapes. A value has to
be present and not null, and may be empty. Three words, in this order, each change one of those:

| Word | The value |
|-|-|
| `optional` | may be absent |
| `nullable` | may be null |
| `nonempty` | may not be `""`, `[]` or `{}` |

**Places** start from `$`, the body, or `@`, the current item. They go on by `.name`,
`["other name"]`, and `[*]` for each item of a list. A place has to be in the body's type.

| Promise | Meaning |
|-|-|
| `sorted LIST by KEY, …` | After a key can come `descending`, `ignoring case`, and `nulls first` or `nulls last`, in that order |
| `unique LIST by KEY` | No two items have the same key |
| `count LIST = PLACE` | The number there is the list's length |
| `link ITEMS to ROUTE(name: @.field, other: {parameter})` | Each item's identifiers lead to an answer with that route's status. `{parameter}` passes on one of this route's own |
| `@.field = ROUTE.field`, in a link's braces | The two are equal. With `[*]` on the right, each one there is |
| `@.field in ROUTE.list[*]`, in a link's braces | The value is one of those |

Texts sort by their bytes, and not by a language's rules. So a service that puts "é" before "f"
breaks `sorted`, even ignoring case. NOTES.md has the finer rules.

## How sure it is

The proofs start from a contract and bodies that have been read, and end at the report's lines.
Those about results cover calls that return, so they don't rule out a panic or an endless crawl.

**Kept, broken or untested**
- A promise is marked broken just if it had a violation, and untested just if nothing bore it out
  or broke it. Each promise rests on its own findings, on all of them, and on no other's.
- A body is only evidence if it's JSON and came with the promised status.
- A value only bears out its type if it's present and not null. Which values fit a type, such as
  `date`, is only tested.
- A sort only holds where two items tie on the earlier keys and differ the right way. An item is
  reported just if it belongs before the last ranked one that it ties with. That this finds all
  disorder in a list is only tested, as is how values rank and tie, such as by instant or without
  case.
- `unique` only holds where a list has two different keys, and reports just the repeats. `count`
  holds just if its number is its list's length. It's broken just by another length, or by a number
  other than 0 where the list is absent or null. `in` holds just if a real value has a match.
  `=` holds only for two real values that are alike all the way down, and is broken only where they
  differ. An item that differs from any value on the right is reported, and each value there that
  differs from any item that links to it is named.
- Whether two numbers are equal, or two whole values for `unique` and `in`, is left to the JSON
  library, and only tested. So is that a sound type, sort or `unique` is kept, and not left
  untested.
- A link holds just if the answer at the item's own address has its route's status, and its
  agreements are judged against that answer.
- Given the verdicts, the exit code is 0 just when the table says, and likewise 1.

**Absent, null and empty**
- Absent is allowed by `optional` alone and null by `nullable` alone, and `nonempty` refuses every
  empty value.
- `=` never takes one of the three for another, at any depth. `count` doesn't take an absent or
  null list for an empty one. A broken `in` names a place for each of the three that left it
  without a value to compare.
- A violation has different words for absent, null, `""`, `[]` and `{}`, and no other value gets
  them. Where a place is passed over, absent, null and empty have different words too.

**Places**
- Following a place in its body leads to the value that was judged, and a written place can only be
  read in one way. A selector reaches just the places that it describes. Where it stops short, as at
  a null, is only tested.
- A violation of a type, a sort, a `unique`, a `count` or an agreement is at the offending value's
  place, and says what's there. A broken `=` does so for both answers. A broken link is at its item
  or one of the item's identifiers.
- Each violation that's shown has a line with its request and its place. The place of a fault in
  the JSON itself is only tested.

**Requests**
- Every request is a GET that follows no redirect. It's to a fixed route, or to an address that a
  link took from an earlier answer.
- Without `--sample`, every fixed route and every address that an answer leads to is either
  requested or left out. No route is called twice with one address, or more often than `--sample`
  allows, and a request has at most three tries.
- A try with any status but the promised one, 429 aside, is its request's answer and its last try.
- A route's addresses are left out for its silence just when five requests in a row to it have gone
  unanswered. A run that left out any address doesn't exit with 0. That the service sees nothing of
  those addresses is only tested.
- Each try first waits out the service's pause, and a wait that it's asked for becomes the new pause,
  or stops all requests if it's over 120 seconds. Reading that wait from `Retry-After` is only
  tested, as is that one pause lasts through the whole run.
- An identifier is a number or a text that isn't empty, from the item itself or its own request. An
  item only leads nowhere if it lacks one, or the address is refused.
- An address is the contract's path with each identifier percent-encoded, so none can add a `/`,
  `?`, `#`, `&` or `=`. Which addresses are refused, such as one with `..`, is only tested.
- The calling order leaves out no route that links can reach, and puts each one that needs an
  identifier after a route that links to it.

Also only tested: reading the contract, turning each HTTP response into the status and body that are
judged, which other tries are repeated, how the command joins the steps and passes its
options on, the wording of titles and promises, the report's counts, its lines on what was passed
over, unanswered or left out, and escaping and printing its lines.

Checked at run time: it reads no file but the contract, and connects only to URL's host.
