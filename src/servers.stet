// Calls the two servers.
import settings
import web
import ./answer { Reply }
import ./requests { Request }

pub type Servers { old_server: Server, new_server: Server }

// In the order in which they were asked for.
pub data Calls { first: web.SendResult, new: web.SendResult, second: web.SendResult }
pub data Replies { first: Reply, new: Reply, second: Reply }

pub fn Calls.replies(self, request: Request) -> Replies {
  claim result.first == answer.reply_of(@first, request.method is :head)
  claim result.new == answer.reply_of(@new, request.method is :head)
  claim result.second == answer.reply_of(@second, request.method is :head)

  is_head = request.method is :head
  Replies {
    first: answer.reply_of(@first, is_head),
    new: answer.reply_of(@new, is_head),
    second: answer.reply_of(@second, is_head),
  }
}

pub data UnusableToken { name: Text }

type Server { client: web.Client }

// A server's token goes only to its own address, and no other code can read it.
pub fn at(old_url: Url, new_url: Url, headers: [(Text, Text)], timeout: Duration) -> Servers {
  var old_auth: web.Auth? = none, new_auth: web.Auth? = none
  if settings.has("OLD_TOKEN") {
    old_auth = web.bearer_from_env("OLD_TOKEN", old_url) catch _ {
      fail UnusableToken { name: "OLD_TOKEN" }
    }
  }

  if settings.has("NEW_TOKEN") {
    new_auth = web.bearer_from_env("NEW_TOKEN", new_url) catch _ {
      fail UnusableToken { name: "NEW_TOKEN" }
    }
  }

  Servers {
    old_server: Server {
      client: web.Client { site: web.site(old_url), auth: old_auth, headers, timeout },
    },
    new_server: Server {
      client: web.Client { site: web.site(new_url), auth: new_auth, headers, timeout },
    },
  }
}

// This is false for a path such as /a/../b, which could lead out of a server's address.
pub fn Servers.can_send(self, request: Request) -> Bool {
  @old_server.path_of(request) is not none and @new_server.path_of(request) is not none
}

// The new server is asked between the two calls to the old one, so that anything that changed
// meanwhile shows as the old server disagreeing with itself.
pub fn Servers.ask(self, request: Request) -> Calls {
  claim Server.call.calls.size == 3
  claim before Server.call(server, asked) {
    asked == request
      and identical(server, if Server.call.calls.size == 1 { @new_server } else { @old_server })
  }

  // Each result is kept under its own name.
  claim identical(Server.call.calls.map(call => call.result), [
    result.first,
    result.new,
    result.second,
  ])

  first = @old_server.call(request)
  new = @new_server.call(request)
  second = @old_server.call(request)
  Calls { first, new, second }
}

// The client sets aside as much memory as a response says that it needs, up to this.
const max_body_bytes = 1 << 30

// A call isn't retried, since that would hide a server that only sometimes answers.
fn Server.call(self, request: Request) -> web.SendResult {
  claim web.Client.send.calls.size <= 1
  claim before web.Client.send(client, path, call) {
    identical(client, @client)
      and identical(@path_of(request), some(path))
      and call.method == request.method.word
  }

  claim last web.Client.send returned sent and identical(result, sent)

  path = @path_of(request) else panic("the list was checked by `can_send`")
  @client.send(path, web.Request {
    method: request.method.word,
    max_body: max_body_bytes,
    // Over https too, it's for `answer.reply_of` to judge a body that has no length.
    allow_close_delimited: true,
  })
}

fn Server.path_of(self, request: Request) -> Url? {
  // The client refuses these in a path, though `path_to` doesn't.
  route = request.target.cut('?').0.lower_ascii()
  if ["%00", "%c0", "%c1"].any(escape => route.contains(escape)) { return none }

  base = try @client.site.address_of("/")
  target = try web.escape_reference(request.target)
  @client.site.path_to("{base.trim_suffix("/")}{target}")
}
