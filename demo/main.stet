// A program that uses the package. Its engine is a bookshop's catalog, whose shortcut for `not`
// forgets that a book may have no year.

import addup { Field, Filter, Record, Sample, Schema, Value, verify }

data Book { slug: Text, year: Int? }

const books: List<Book> = [
  Book { slug: "emma", year: 1815 },
  Book { slug: "ulysses", year: 1922 },
  Book { slug: "beowulf", year: none },
  Book { slug: "dune", year: 1965 },
]

// The engine. An answer of none is unknown.
fn matches(book: Book, filter: Filter) -> Bool? {
  match filter {
    :everything => true
    :is_missing(_) => book.year is none
    :field(_, condition) => condition.is_met_by(:int(try book.year))
    :negated(inner) => matches(book, inner) != true  // This is the bug: not unknown is unknown.
    :both(a, b) => combined(matches(book, a), matches(book, b), decisive: false)
    :either(a, b) => combined(matches(book, a), matches(book, b), decisive: true)
  }
}

fn combined(a: Bool?, b: Bool?, decisive: Bool) -> Bool? {
  if a == decisive or b == decisive { decisive } else if a is none { none } else { b }
}

fn search(filter: Filter) -> List<Text> {
  books.filter(book => matches(book, filter) == true).map(book => book.slug)
}

fn record_of(book: Book) -> Record {
  var fields = Map<Text, Value>()
  if book.year is some(year) { fields["year"] = :int(year) }
  Record { id: book.slug, fields }
}

fn main() {
  schema = Schema { fields: [Field { name: "year", kind: :int }], missing: :unknown }
  sample = Sample.new(schema, books.map(record_of))
  report = verify(sample, query => search(query.filter))
  Console.print("{report}")
}
