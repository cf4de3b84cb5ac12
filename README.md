# Live Contract Checker

`contract-check` holds a running JSON service to a written contract. It calls the listings, takes
real identifiers from them to reach the other routes, and checks that the answers agree. Each
promise is reported as **kept**, **broken** or **untested**, with the request that shows it.

## Try it

    stet build
    python3 example/bookshop.py 8123 --drifted &
    sleep 1
    tmp/main example/bookshop.contract http://127.0.0.1:8123
    kill $!

Part of the report:

    books: GET /books (1 request)
      kept      $.items[*].published is nullable date  (GET /books; 2 checked, 1 null)
      untested  $.items is sorted by @.id, where @.title ties
                GET /books: $.items has no tie for this key to break
      broken    $.items[*] agrees with book
                GET /books: $.items[1].published is null, but in GET /books/3, $.published is absent

## Running it

    contract-check [options] CONTRACT URL

| Option | |
|-|-|
| `--sample N` | Make at most N requests to each route. Without it, every identifier is followed, so use it on a large service, or one whose links never end |
| `--timeout TIME` | How long to wait for each answer (10s by default) |
| `--strict` | Fail if a promise is untested |
| `--all` | List every violation, and not just each promise's first five |

If `SERVICE_TOKEN` is set, it's sent as a bearer token, over https or to this machine.

| Exit code | |
|-|-|
| 0 | Nothing is broken, and every request was answered |
| 1 | A promise is broken |
| 2 | The contract or the command line is wrong, or the report couldn't be written |
| 3 | Nothing is broken, but a request wasn't answered, or with `--strict` a promise is untested |

## Writing a contract

    # A shape names a type, for use further down.
    shape Book = {
      id: int
      title: nonempty text
      subtitle: optional text
      published: nullable date
    }

    route books GET /books {
      body { items: list of Book, total: int }
      sorted $.items by @.published descending nulls last, @.title ignoring case
      unique $.items by @.id
      count $.items = $.total
      link $.items[*] to book(id: @.id) { @.title = book.title }
    }

    route book GET /books/{id} {
      body Book
      link $ to books { @.id in books.items[*].id }
    }

    route no_such_book GET /books/0 { status 404 }

A route has `status` (200 if it's left out), then `body`, and then its other promises. All are
optional, and routes may come in any order. A `{parameter}` can be in the path or the query.

**Types** are `text`, `int`, `number`, `bool`, `date`, `timestamp`, `uuid`, `any`,
`one of "a" | "b"`, `list of TYPE`, `{ name: TYPE, "other name": TYPE }` and shapes. A value has to
be present and not null, and may be empty. Three words, in this order, each change one of those:

| Word | The value |
|-|-|
| `optional` | may be absent |
| `nullable` | may be null |
| `nonempty` | may not be `""`, `[]` or `{}` |

**Places** start from `$`, the body, or `@`, the current item. They go on by `.name`,
`["other name"]`, and `[*]` for each item of a list. A place has to be in the body's type.

| Promise | Meaning |
|-|-|
| `sorted LIST by KEY, …` | After a key can come `descending`, `ignoring case`, and `nulls first` or `nulls last`, in that order |
| `unique LIST by KEY` | No two items have the same key |
| `count LIST = PLACE` | The number there is the list's length |
| `link ITEMS to ROUTE(name: @.field, other: {parameter})` | Each item's identifiers lead to an answer with that route's status. `{parameter}` passes on one of this route's own |
| `@.field = ROUTE.field`, in a link's braces | The two are equal. With `[*]` on the right, each one there is |
| `@.field in ROUTE.list[*]`, in a link's braces | The value is one of those |

NOTES.md has the finer rules.

## How sure it is

Proved:
- A promise's verdict follows from what was found: it's broken just if there was a violation, and
  untested just if nothing bore it out or broke it. No violation loses its request or its place.
- A value only bears out its type if it's present and not null. Absent is allowed by `optional`
  alone and null by `nullable` alone, and `nonempty` refuses every empty value.
- A body is only usable as evidence if it's JSON and came with the promised status.
- Given the verdicts and the list of unanswered requests, the exit code is 0 or 1 just when the
  table says.
- The calling order leaves out no route that links can reach, and puts each one that needs an
  identifier after a route that links to it.
- A value is only taken as an identifier if it's a number or a text that isn't empty.
- Every request is a GET that follows no redirect.

Only tested: reading the contract, finding places in a body, which values fit each type, sorts,
duplicates, counts, agreements, following links, encoding identifiers, passing each finding to the
right promise, listing the unanswered requests, and the report's text.

Checked at run time: it reads no file but the contract, and connects only to URL's host.
