# What we rely on from the bookshop's service.

shape Book = {
  id: int
  title: nonempty text
  subtitle: optional text
  published: nullable date
  author_id: nonempty text
}

route books GET /books {
  body { items: list of Book, total: int }
  sorted $.items by @.title ignoring case, @.id
  unique $.items by @.id
  count $.items = $.total
  link $.items[*] to book(id: @.id) { @ = book }
}

route book GET /books/{id} {
  body Book
  link $ to author(id: @.author_id) { @.id in author.book_ids[*] }
}

route author GET /authors/{id} {
  body { name: nonempty text, book_ids: list of int }
}

route no_such_book GET /books/0 { status 404 }
