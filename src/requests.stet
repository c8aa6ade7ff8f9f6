// Reads the list of requests, whose lines are such as "GET /books?page=2".
import ./lines { Line }

// There's no way to write a request that isn't a read.
pub table Method | word: Str {
  get            | "GET"
  head           | "HEAD"
}

// `target` is a path, and perhaps a query.
pub data Request { line: Int, method: Method, target: Text }

pub fn Request.show(self) -> Text { "{@method.word} {@target}" }

pub fn parse(text: Str) -> List<Request> { lines.entries(text).map(line => parse_line(line)) }

fn parse_line(line: Line) -> Request {
  (word, target) = match line.text.words().list() {
    [only] => ("GET", only)
    [first, second] => (first, second)
    else => fail line.mistake("expected a method and a path, as in GET /books")
  }

  method = Method.all.first_where(it => it.word == word)
    else fail line.mistake("only GET and HEAD are sent, since each request is made three times")
  if not target.starts_with("/") { fail line.mistake("the path has to begin with /") }
  if target.has('#') { fail line.mistake("a # in a path has to be written as %23") }
  Request { line: line.number, method, target }
}

test "a line is a path, with or without its method" {
  expect parse("# books\n/books?q=a\r\n\n  HEAD   /books/1\n") == [
    Request { line: 2, method: :get, target: "/books?q=a" },
    Request { line: 4, method: :head, target: "/books/1" },
  ]
}

test "anything else is refused, with its line" {
  line = each("POST /a", "DELETE /a", "get /a", "GET", "http://other/a", "GET /a b", "/a#b")
  expect parse("/fine\n{line}") fails lines.Mistake { line: 2, .. }
}
