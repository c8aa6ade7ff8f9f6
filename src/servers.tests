fn two_servers() -> Servers { at("http://old.example", "http://new.example/v2/", [], 1s) }

fn get(target: Str) -> Request { Request { line: 1, method: :get, target } }

test "the old server is asked, then the new, then the old again" {
  var http = web.FakeHttp { replies: [web.reply(200), web.reply(301), :timed_out] }
  request = get("/a%2Fb?q=x+y")
  with Http = edit http {
    replies = two_servers().ask(request).replies(request)
    expect replies.first is :answered(first) and first.status == 200
    expect replies.new is :answered(new) and new.status == 301
    expect replies.second is :failed(_)
  }

  expect http.sent.map(it => "{it.method} {it.url}") == [
    "GET http://old.example/a%2Fb?q=x+y",
    "GET http://new.example/v2/a%2Fb?q=x+y",
    "GET http://old.example/a%2Fb?q=x+y",
  ]
}

test "a path can't lead out of a server's address" {
  expect two_servers().can_send(get(each("/", "/a/", "/a//b?x=[1]")))
  expect not two_servers().can_send(get(each("/../admin", "/%2e%2e/admin", "//other.example/")))
}

test "a path is sent as it's written, apart from what isn't ASCII" {
  var http = web.FakeHttp {}
  with Http = edit http { _ = two_servers().ask(get("/é?q=é&ids=[1|2]&odd=%zz")) }
  expect http.sent[0].url == "http://old.example/%C3%A9?q=%C3%A9&ids=[1|2]&odd=%zz"
}

test "the client sends any path that passed the check at the start" {
  escape = "%{Int(each(0..256)).hex(2)}"
  request = get(each("/a{escape}", "/{escape.upper_ascii()}/", "/a?q={escape}"))
  if not two_servers().can_send(request) { return }

  var http = web.FakeHttp {}
  with Http = edit http { expect two_servers().ask(request).new is not :invalid(_) }
}
