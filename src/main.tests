// These tests run the real main against two fake servers, on a simulated network.
import json
import server/scenarios {
  CommandResult, FakeResponse, PeerRequest, Peers, peer_address, checkpoint, run_command, set_peer,
  write_file,
}

with scenarios

// `bodies` is by server and path, as in "old /a". In a body, NOW becomes the number of the call.
shared type Services { bodies: Map<Text, Text> = Map(), calls: List<Text> = [] }

Services is Peers {
  fn respond(edit self, request: PeerRequest) -> FakeResponse {
    path = "/{request.route[1..].join("/")}"
    @calls.push("{request.peer} {request.route[0]} {path}")
    body = @bodies.get("{request.peer} {path}") else return FakeResponse { status: 404 }

    // Short answers take longest, so that with several jobs, requests finish out of order.
    FakeResponse { body: body.replace("NOW", "{@calls.size}"), delay_ms: 5000 / (body.size + 1) }
  }
}

fn Services.serve(edit self, path: Str, old_body: Str, new_body: Str) {
  @bodies["old {path}"] = old_body
  @bodies["new {path}"] = new_body
}

with Peers = Services {}

fn with_servers(scene: fn()) {
  _ = (peer_address("old"), peer_address("new"))
  scenarios.run(main, autostart: false, scene)
}

fn oldnew(list: Str, options: Str = "") -> CommandResult {
  run_command("--old {peer_address("old")} --new {peer_address("new")} {options} -", input: list)
}

test "servers that differ only by noise match" {
  with_servers(() => {
    Peers.serve("/a", `{"at": NOW, "n": 1}`, `{"n": 1.0, "at": NOW}`)
    expect oldnew("/a\nHEAD /b\n") == CommandResult {
      stdout: """
        2 requests: 2 matched, 0 differed, 0 unanswered
        Matched: 1 with status 200, 1 with status 404

        Noise, where the old server disagreed with itself
          body.at, in 1 request

        """,
    }

    expect Peers.calls
      == ["old GET /a", "new GET /a", "old GET /a", "old HEAD /b", "new HEAD /b", "old HEAD /b"]
  })
}

test "differences are grouped, each with its smallest example" {
  with_servers(() => {
    Peers.serve("/big", `[{"n":1,"at":NOW},{"n":2}]`, `[{"n":"1","at":NOW},{"n":"2"}]`)
    Peers.serve("/small", `[{"n":30,"at":1}]`, `[{"n":"30","at":2}]`)
    expect oldnew("/big\n/small\n") == CommandResult {
      exit_code: 1,
      stdout: """
        2 requests: 0 matched, 2 differed, 0 unanswered

        Differences, by cause

        1. body[].n: a number became a string
           3 times in 2 requests
           smallest: GET /small (line 2)
           at:  body[0].n
           old: 30
           new: "30"

        2. body[].at: another value
           1 time in 1 request
           smallest: GET /small (line 2)
           at:  body[0].at
           old: 1
           new: 2
           The old server held steady here, though this field varied elsewhere.

        Noise, where the old server disagreed with itself
          body[].at, in 1 request

        """,
    }
  })
}

test "a request that isn't answered never matches" {
  with_servers(() => {
    broken: List<Str> = each(["old"], ["new"], ["old", "new"])
    how: scenarios.PeerResponse = each(:down, :drop, :stall, :status(500), :status(429))
    for name in broken { set_peer(name, how) }
    run = oldnew("/a\n/b\n")
    expect run.exit_code == 3 and run.stderr == ""
    expect run.stdout.starts_with("2 requests: 0 matched, 0 differed, 2 unanswered\n")
    expect run.stdout.count("    2 requests, first GET /a (line 1)\n") == broken.size
    for name in broken { expect run.stdout.contains("  {name} server: ") }
  })
}

const rules_of_every_kind: [Str] = [
  "ignore body",
  "ignore status\nignore headers\nignore body",
  "on /books/*\nunordered body\nignore body[]",
  "on /books/*\nkey body by sku\nignore body[].rank",
  "allow body.** within 0",
  """
    allow body.total within 0.005
    allow body.**.at same time
    allow body.** null left out
    on /books/*
    allow headers.Location own address
    allow body."a b"[] within 2
    """,
  """
    rename body.users[].city to address.city
    rename body.price to price.amount
    on /books/*
    rename body.**.at to meta."sent at".utc
    rename headers.x-id to "x.id"
    """,
  "rename body[].id to ref.id\non /books/*\nrename body[].id to uid\nallow body.** null left out",
  "rename body[].id to legacy.id\nrename body[].uid to id\nkey body by legacy.id\nunordered body",
]

// The report for servers that are both down, where `first` is the first of `count` requests.
fn all_unanswered(count: Int, first: Str) -> CommandResult {
  failure = "not sent, because the connection failed: connection refused"
  CommandResult {
    exit_code: 3,
    stdout: """
      {count} requests: 0 matched, 0 differed, {count} unanswered

      Unanswered
        old server: {failure}
          {count} requests, first {first}
        new server: {failure}
          {count} requests, first {first}

      """,
  }
}

test "a server that's down is unanswered, whatever the rules say" {
  with_servers(() => {
    for name in ["old", "new"] { set_peer(name, :down) }
    write_file("rules", each(rules_of_every_kind))
    method = each("GET", "HEAD")
    list = "# books\n{method} /export\n/books/1\n/books/1?page=2\n"
    options = "--rules rules {each("", "-H Accept-Encoding:gzip")}"
    expect oldnew(list, options) == all_unanswered(3, "{method} /export (line 2)")
    expect oldnew(list, "{options} --json").stdout
      .ends_with("  \"noise\": \{\},\n  \"allowed\": \{\}\n\}\n")
  })
}

test "a list may have a byte-order mark, CR LF, blanks and a request twice" {
  with_servers(() => {
    for name in ["old", "new"] { set_peer(name, :down) }
    write_file("list.txt", "\u{feff}# from the log\r\n\r\n  HEAD   /a?b=1\r\n/c\r\n/c\r\n")
    expect run_command("--old {peer_address("old")} --new {peer_address("new")} --jobs 3 list.txt")
      == all_unanswered(3, "HEAD /a?b=1 (line 3)")
  })
}

test "whatever fails, servers that differ never match" {
  with_servers(() => {
    Peers.serve("/a", `{"at": NOW, "n": 1}`, `{"at": NOW, "n": 2}`)
    run = simulate(() => oldnew("/a\n"))
    expect run.exit_code != 0 and not run.stdout.contains("1 matched")
  })
}

test "a server can't put control characters in the report" {
  with_servers(() => {
    Peers.serve("/a", "a", "\u{1b}[2J\u{9b}")
    expect oldnew("/a").stdout.contains("new: \"\\u001b[2J\u{fffd}\"")
  })
}

test "nothing is sent if the list has a mistake" {
  with_servers(() => {
    (list, message) = each(
      ("/a\nPOST /b", "-:2: only GET and HEAD are sent, since each request is made three times"),
      ("/a\n/../b", "-:2: this path can't be added to a server's address"),
      ("/a\n/b%00", "-:2: this path can't be added to a server's address"),
      ("# nothing", "- has no requests"),
      ("# nothing yet\n\n", "- has no requests"),
    )
    expect oldnew(list) == CommandResult { exit_code: 2, stderr: "oldnew: {message}\n" }
    expect Peers.calls.is_empty()
  })
}

test "nor if a path would lead out of a server's own" {
  with_servers(() => {
    servers = "--old {peer_address("old")} --new {peer_address("new")}/v2"
    expect run_command("{servers} -", input: "/books\n/books/../admin\n") == CommandResult {
      exit_code: 2,
      stderr: "oldnew: -:2: this path can't be added to a server's address\n",
    }

    expect Peers.calls.is_empty()
  })
}

test "nor if the last line of the rules has a mistake" {
  with_servers(() => {
    declared = each(
      "ignore headers.date\non /books?page=2\n",
      "# lists\nkey body.items by sku, shop.id\nunordered items\n",
      "on /tips\nignore body[0]\n",
      "on /top\nkey body by\n",
      "allow body.coupon null left out\nallow body.total within -1\n",
      "rename body.city to address.city\nrename body.zip to address.\n",
      "rename body.city to address.city\nrename body.zip to address..zip\n",
      "rename body.city to address.city\nrename body.zip to addresses[].zip\n",
      "rename body.city to address.city\nrename body.zip to address.*\n",
      "rename body.city to address.city\nrename headers.x-id to x.id\n",
      "rename body[].id to ref.id\nkey body by ref.\n",
      "rename body[].id to ref.id\n\nallow body.** null left\n",
    )
    write_file("rules", declared)
    run = oldnew("/books\n", "--rules rules")
    expect run.exit_code == 2 and run.stdout == "" and Peers.calls.is_empty()
    expect run.stderr.starts_with("oldnew: rules:{declared.count("\n")}: ")
  })
}

test "a path that only the HTTP client refuses is unanswered" {
  with_servers(() => {
    run = oldnew("/a\n/a/%2500\n")
    expect run.exit_code == 3
    expect run.stdout.starts_with("2 requests: 1 matched, 0 differed, 1 unanswered\n")
  })
}

test "a bad address or time limit is refused" {
  with_servers(() => {
    expect run_command("--old nowhere --new {peer_address("new")} -", input: "/a")
      == CommandResult { exit_code: 2, stderr: "oldnew: --old isn't an http or https URL\n" }
    expect oldnew("/a", "--timeout 0s").exit_code == 2
  })
}

test "the rules are read from a file" {
  with_servers(() => {
    Peers.serve("/a", `{"version": 1, "n": 1}`, `{"version": 2, "n": 1}`)
    expect oldnew("/a").exit_code == 1

    write_file("rules", "ignore body.version\n")
    expect oldnew("/a", "--rules rules").exit_code == 0

    write_file("rules", "ignore version\n")
    expect oldnew("/a", "--rules rules") == CommandResult {
      exit_code: 2,
      stderr: "oldnew: rules:1: a path has to begin with status, headers or body\n",
    }

    expect oldnew("/a", "--rules missing").exit_code == 2
  })
}

test "headers go to both servers, and each token only to its own" {
  _ = (peer_address("old"), peer_address("new"))
  scenarios.run(main, autostart: false, settings: ["OLD_TOKEN=elder", "NEW_TOKEN=younger"], () => {
    since = checkpoint()
    expect oldnew("/a", "-H Accept-Language:fr").exit_code == 0
    calls = since.outgoing_calls("GET /a")
    expect calls.map(call => call.header("accept-language") == "fr") == [true, true, true]
    expect calls.map(call => call.contains("Bearer elder")) == [true, false, true]
    expect calls.map(call => call.contains("Bearer younger")) == [false, true, false]
  })
}

test "a header that can't be sent is refused at the start" {
  with_servers(() => {
    run = oldnew("/a", "-H {each("Accept", "Host:other", "Authorization:secret", ":x")}")
    expect run.exit_code == 2 and run.stderr.starts_with("oldnew: --header")
    expect not run.stderr.contains("secret") and Peers.calls.is_empty()

    with_cookie = oldnew("/a", "-H cookie:s=1")
    expect with_cookie.exit_code == 2 and with_cookie.stdout == ""
    expect with_cookie.stderr.contains("OLD_TOKEN")
  })
}

test "several jobs give the same report as one" {
  with_servers(() => {
    var list = ""
    for n in 0..8 {
      padding = "x".repeat(n / 2)
      Peers.serve("/{n}", "[NOW,\"{padding}\",0]", "[NOW,\"{padding}\",{n % 3}]")
      list.add("/{n}\n")
    }

    together = oldnew(list, "--jobs 4")
    expect Peers.calls[..4].all(call => call.starts_with("old")) and Peers.calls.size == 24
    expect together.stdout.starts_with("8 requests: 3 matched, 5 differed, 0 unanswered\n")
    expect together == oldnew(list)
  })
}

test "the report can be JSON" {
  with_servers(() => {
    Peers.serve("/a", `{"at":NOW,"n":"x"}`, `{"at":NOW}`)
    scenarios.set_peer_behavior("new", scenarios.Behavior { path: "/down", response: :status(502) })
    run = oldnew("/a\n/b\n/down\n/a", "--json")
    expect run.exit_code == 1
    expect json.normalize(run.stdout) == json.normalize("""
      \{
        "matched": 1, "differed": 2, "unanswered": 1, "matched_by_status": \{"404": 1\},
        "groups": [\{
          "place": "body.n", "change": "missing", "description": "missing from the new answer",
          "count": 2, "lines": [1, 4],
          "smallest": \{"line": 1, "request": "GET /a", "path": "body.n", "old": "\\"x\\"", "new": null\}
        \}],
        "failures": [\{"server": "new", "reason": "status 502", "lines": [3]\}],
        "noise": \{"body.at": 2\},
        "allowed": \{\}
      \}
      """)
  })
}

test "a token isn't sent to another machine in the clear" {
  scenarios.run(main, autostart: false, settings: ["NEW_TOKEN=younger"], () => {
    run = run_command("--old http://old.example --new http://new.example -", input: "/a")
    expect run.exit_code == 2 and run.stderr.starts_with("oldnew: NEW_TOKEN has to be a token")
  })
}

// Gives its bodies in turn, whichever server is asked.
shared type InTurn { bodies: List<List<u8>> = [] }

InTurn is Peers {
  fn respond(edit self, _request: PeerRequest) -> FakeResponse {
    FakeResponse { binary_body: @bodies.remove(0) }
  }
}

fn InTurn.serve(edit self, first: [u8], new: [u8], second: [u8]) {
  @bodies = [copy first, copy new, copy second]
}

fn order_xml(at: Str, price: Int) -> Text { "<o><at>{at}</at><price>{price}</price></o>" }

test "a timestamp doesn't hide a changed price in XML" with Peers = InTurn {} {
  with_servers(() => {
    (first, second) = (order_xml("10:00:01", 5), order_xml("10:00:03", 5))
    Peers.serve(first, order_xml("10:00:02", 6), second)
    expect oldnew("/a") == CommandResult {
      exit_code: 1,
      stdout: """
        1 request: 0 matched, 1 differed, 0 unanswered

        Differences, by cause

        1. body[]: another value
           1 time in 1 request
           smallest: GET /a (line 1)
           at:  body[0]
           old: "<o><at>10:00:01</at><price>5</price></o>"
           new: "<o><at>10:00:02</at><price>6</price></o>"

        """,
    }

    Peers.serve(first, order_xml("10:00:02", 5), second)
    run = oldnew("/a")
    expect run.exit_code == 0 and run.stdout.ends_with("itself\n  body[], in 1 request\n")

    Peers.serve(first, order_xml("", 5), second)
    expect oldnew("/a").exit_code == 1
  })
}

test "a long line is cut to its first difference that isn't noise" with Peers = InTurn {} {
  with_servers(() => {
    // Escapes and noise of another length both move the difference within what's shown.
    filler: [u8] = each("x", "é", "\" ", "\u{1}", [0xe9])
    at = each("10:00:02", "2", "2".repeat(300))
    padding = List.filled(500, filler).flat_map(it => copy it)
    Peers.serve(
      concat(["<o><at>10:00:01</at>", padding, "<price>5</price></o>"]),
      concat(["<o><at>{at}</at>", padding, "<price>6</price></o>"]),
      concat(["<o><at>10:00:03</at>", padding, "<price>5</price></o>"]),
    )
    expect oldnew("/a").stdout.lines().last_items(2) is [was, now]
      and was.starts_with("   old: …")
      and was.ends_with("<price>5</price></o>\"")
      and now == was.replace("old:", "new:").replace("<price>5", "<price>6")
  })
}

test "a long line is cut within a long word, or where it ends too soon" with Peers = InTurn {} {
  with_servers(() => {
    word = "x".repeat(500)
    (new, end) = each(("2 {word}6", "x6\"\n"), ("2 {word}", "x\"\n"))
    Peers.serve("1 {word}5", new, "3 {word}5")
    report = oldnew("/a").stdout
    expect report.contains("x5\"\n   new: …") and report.ends_with(end)
  })
}

test "a long line that has no noise is cut to its first difference" with Peers = InTurn {} {
  with_servers(() => {
    word = "x".repeat(500)
    Peers.serve("1 {word} a", "2 {word} a", "3 {word} a b")
    report = oldnew("/a").stdout
    expect report.contains("old: \"1 x") and report.contains("new: \"2 x")
  })
}

test "a line that varied isn't said to have held steady" with Peers = InTurn {} {
  with_servers(() => {
    (second, is_steady) = each(("a", true), ("a b", false))
    Peers.bodies = ["1", "2", "3", "a", "c", second].map(body => copy body.bytes)
    report = oldnew("/noisy\n/changed\n").stdout
    expect report.contains("1. body[]: another value") and report.contains("body[], in 1 request")
    expect report.contains("held steady here") == is_steady
  })
}

test "nor is a value that was seen only once" with Peers = InTurn {} {
  with_servers(() => {
    Peers.bodies = ["[[1]]", "[[2]]", "[[3]]", "[[4]]", "[[5]]", "[]"].map(body => copy body.bytes)
    report = oldnew("/noisy\n/changed\n").stdout
    expect report.contains("1. body[][]: another value")
      and report.contains("body[][], in 1 request")
    expect not report.contains("held steady here")
  })
}

fn near_json(at: Int, score: [u8], price: Int) -> List<u8> {
  concat(["\{\"at\":{at},\"score\":", score, ",\"price\":{price}\}"])
}

test "a timestamp doesn't hide a changed price in unreadable JSON" with Peers = InTurn {} {
  with_servers(() => {
    score = each(concat(["NaN"]), concat(["\"caf", [0xe9], "\""]))
    (price, exit_code) = each((6, 1), (5, 0))
    Peers.serve(near_json(1, score, 5), near_json(2, score, price), near_json(3, score, 5))
    expect oldnew("/a").exit_code == exit_code
  })
}

test "a line that varies in more than its words has to be an old one" with Peers = InTurn {} {
  with_servers(() => {
    (new, exit_code) = each(("tip: run", 1), ("tip: sleep", 0))
    Peers.serve("tip: drink water", new, "tip: sleep")
    expect oldnew("/a").exit_code == exit_code
  })
}

test "a binary body that varies has to be an old one" with Peers = InTurn {} {
  with_servers(() => {
    Peers.serve([0, 1], [0, 2], [0, 3])
    run = oldnew("/a")
    expect run.exit_code == 1
    expect run.stdout.contains("\n1. body: another value\n") and not run.stdout.contains("\n2. ")

    Peers.serve([0, 1], [0, 3], [0, 3])
    expect oldnew("/a").exit_code == 0

    write_file("rules", "ignore body\n")
    Peers.serve([0, 1], [0, 2], [0, 3])
    expect oldnew("/a", "--rules rules").exit_code == 0
  })
}

test "both reports say what a rule let through" {
  with_servers(() => {
    write_file("rules", "allow body.total within 0.005\non /b\nallow body.rates[] within 1\n")
    Peers.serve("/a", `{"total":26.400000000000002}`, `{"total":26.4}`)
    expect oldnew("/a", "--rules rules") == CommandResult {
      stdout: """
        1 request: 1 matched, 0 differed, 0 unanswered
        Matched: 1 with status 200

        Allowed, where a rule let a change through
          body.total, in 1 request

        """,
    }

    // A request is counted once for each place, even if it differs elsewhere.
    Peers.serve(
      "/b",
      `{"total":1,"rates":[1,5],"at":NOW,"n":1}`,
      `{"total":1.001,"rates":[2,6],"at":NOW,"n":2}`,
    )
    run = oldnew("/a\n/b", "--rules rules")
    expect run.exit_code == 1 and run.stdout.ends_with("""
      Noise, where the old server disagreed with itself
        body.at, in 1 request

      Allowed, where a rule let a change through
        body.rates[], in 1 request
        body.total, in 2 requests

      """)

    expect oldnew("/a\n/b", "--rules rules --json").stdout
      .words()
      .list()
      .join("")
      .ends_with(`"noise":{"body.at":1},"allowed":{"body.rates[]":1,"body.total":2}}`)
  })
}

// Each server redirects to a page of its own.
shared type Redirects { addresses: Map<Text, Text> = Map() }

Redirects is Peers {
  fn respond(edit self, request: PeerRequest) -> FakeResponse {
    FakeResponse { status: 302, headers: [("Location", "{@addresses[request.peer]}/b")] }
  }
}

fn Redirects.serve(edit self, name: Str, address: Str) { @addresses[name] = address }

test "a server's own address is the one that was given for it" with Peers = Redirects {} {
  with_servers(() => {
    for name in ["old", "new"] { Peers.serve(name, peer_address(name)) }
    expect oldnew("/a").exit_code == 1

    write_file("rules", "allow headers.location own address\n")
    servers =
      "--old {peer_address("old")}{each("", "/")} --new {peer_address("new")}{each("", "/")}"
    run = run_command("{servers} --rules rules -", input: "/a")
    expect run.exit_code == 0
      and run.stdout.ends_with("through\n  headers.location, in 1 request\n")
  })
}

test "the report knows a moved field by its new path" {
  with_servers(() => {
    Peers.serve("/a", `[{"city":"Oslo"}]`, `[{"address":{"city":"Bergen"}}]`)
    write_file("rules", "rename body[].city to address.city\n")
    expect oldnew("/a\n", "--rules rules") == CommandResult {
      exit_code: 1,
      stdout: """
        1 request: 0 matched, 1 differed, 0 unanswered

        Differences, by cause

        1. body[].address.city: another value
           1 time in 1 request
           smallest: GET /a (line 1)
           at:  body[0].address.city
           old: "Oslo"
           new: "Bergen"

        """,
    }
  })
}

// The proofs end at the tally, and don't follow it from one job to the next. The tests from here on
// follow each request all the way to the reports and the exit code.
data Printed is json.Json {
  matched: Int,
  differed: Int,
  unanswered: Int,
  groups: List<PrintedGroup>,
  failures: List<PrintedFailure>,
}

data PrintedGroup {
  place: Text,
  change: Text,
  count: Int,
  lines: List<Int>,
  smallest: PrintedExample,
}

data PrintedExample { line: Int, path: Text, was: Text?, now: Text? }

PrintedExample is json.Json {
  was as "old"
  now as "new"
}

data PrintedFailure { server: Text, lines: List<Int> }

fn printed(run: CommandResult) -> Printed { json.decode<Printed>(run.stdout) }

type Few = Int where 0 <= it <= 2
type Fate = same | differs(items: Few, padding: Few) | old_fails | new_fails
type Fates = List<Fate> where 1 <= it.size <= 6

// Returns the list of requests. Where the answers differ, each of their items does.
fn serve_fates(fates: [Fate]) -> Text {
  var list = ""
  for at, fate in fates {
    path = "/{at + 1}"
    list.add("{path}\n")
    Peers.serve(path, "[NOW]", "[NOW]")
    broken = scenarios.Behavior { path, response: :status(500) }
    match fate {
      :same => {}
      :differs(items, padding) => {
        start = "[\"{"x".repeat(padding)}\""
        Peers.serve(path, "{start}{",1".repeat(items + 1)}]", "{start}{",2".repeat(items + 1)}]")
      }
      :old_fails => scenarios.set_peer_behavior("old", broken)
      :new_fails => scenarios.set_peer_behavior("new", broken)
    }
  }

  list
}

fn lines_of(fates: [Fate], wanted: fn(Fate) -> Bool) -> List<Int> {
  List.filled_by(fates.size, at => at + 1).filter(line => wanted(fates[line - 1]))
}

test "with any number of jobs, each request is in both reports once" (fates: Fates, jobs: Few) {
  set_time_limit(120s)
  with_servers(() => {
    list = serve_fates(fates)
    (run, text_run) = (oldnew(list, "-j {jobs + 1} --json"), oldnew(list, "-j {jobs + 1}"))
    report = printed(run)

    matched = fates.count(fate => fate is :same)
    differing = lines_of(fates, fate => fate is :differs(_, _))
    unanswered = fates.size - matched - differing.size
    expect (report.matched, report.differed, report.unanswered)
      == (matched, differing.size, unanswered)
    expect text_run.stdout.contains(
      ": {matched} matched, {differing.size} differed, {unanswered} unanswered\n"
    )

    expect run.exit_code
      == if not differing.is_empty() { 1 } else if unanswered > 0 { 3 } else { 0 }
    expect text_run.exit_code == run.exit_code

    for (server, failing) in [("old", Fate.old_fails), ("new", Fate.new_fails)] {
      expect report.failures.filter(it => it.server == server).flat_map(it => it.lines)
        == lines_of(fates, fate => fate == failing)
    }

    count = fates.sum(fate => if fate is :differs(items, _) { items + 1 } else { 0 })
    smallest = differing.min_by(line => Peers.bodies["old /{line}"].size)
    if smallest is some(line) {
      expect report.groups == [
        PrintedGroup {
          place: "body[]",
          change: "other_value",
          count,
          lines: differing,
          smallest: PrintedExample { line, path: "body[1]", was: "1", now: "2" },
        },
      ]
      expect text_run.stdout.contains("smallest: GET /{line} (line {line})\n")
    } else {
      expect report.groups.is_empty()
    }
  })
}

test "whatever fails among several jobs, no request is lost or taken for a match" {
  with_servers(() => {
    list = serve_fates([:differs(1, 0), :same, :differs(0, 0), :same])
    run = simulate(() => oldnew(list, "--jobs 3 --json"))

    // The faults include SIGKILL and SIGTERM, a list that can't be read, and a report that can't be
    // written. None of them may leave a report on just some of the requests.
    if run.exit_code is 137 | 143 and run.stdout == "" { return }
    if run.stderr.starts_with(`oldnew: "standard input": `) {
      expect run.exit_code == 2 and run.stdout == "" and Peers.calls.is_empty()
      return
    }

    if run.stderr.starts_with("oldnew: the report is incomplete: ") {
      expect run.exit_code == 2
      return
    }

    report = printed(run)
    failed = Set.of(report.failures.flat_map(it => it.lines))
    differing = [1, 3].filter(line => not failed.has(line))
    expect report.groups.flat_map(it => it.lines) == differing
    expect (report.matched, report.differed, report.unanswered)
      == ([2, 4].count(line => not failed.has(line)), differing.size, failed.size)
    expect run.exit_code == if differing.is_empty() { 3 } else { 1 }
  })
}

test "each kind of change has its own name in both reports" {
  with_servers(() => {
    (one, two) = (`{"id":1}`, `{"id":2}`)
    (was, now, change, heading) = each(
      (`{"a":1}`, `{}`, "missing", "body.a: missing from the new answer"),
      (`{}`, `{"a":1}`, "added", "body.a: only in the new answer"),
      ("[true]", "[null]", "other_kind", "body[]: a boolean became null"),
      ("[]", `{}`, "other_kind", "body: a list became an object"),
      ("a", "\u{0}", "other_kind", "body: plain text became binary data"),
      ("[1]", "[2]", "other_value", "body[]: another value"),
      (
        "[{one},{one}]",
        "[{one}]",
        "fewer_copies",
        "body[]: the new answer has fewer copies of an item",
      ),
      (
        "[{one}]",
        "[{one},{one}]",
        "more_copies",
        "body[]: the new answer has more copies of an item",
      ),
      ("[{one},{two}]", "[{two},{one}]", "other_order", "body: another order"),
    )

    Peers.serve("/a", was, now)
    expect printed(oldnew("/a", "--json")).groups.map(it => it.change) == [change]
    text = oldnew("/a").stdout
    expect text.contains("\n1. {heading}\n   1 time in 1 request\n")
    expect text.contains("old: (nothing)") == (change is "added" | "more_copies")
    expect text.contains("new: (nothing)") == (change is "missing" | "fewer_copies")
  })
}

// Writes "1 2" as two items that have just this field.
fn items_with(name: Str, ids: Str) -> Text {
  "[{ids.words().map(id => "\{\"{name}\":{id}\}").join(",")}]"
}

fn with_ids(ids: Str) -> Text { items_with("id", ids) }

fn strings(words: Str) -> Text { "[{words.words().map(it => json.quote(it)).join(",")}]" }

fn example_at(path: Str, was: Str, now: Str) -> PrintedExample {
  PrintedExample { line: 1, path, was, now }
}

test "both reports show what changed in a list" with Peers = InTurn {} {
  with_servers(() => {
    (one, two) = (`{"id":7,"v":1}`, `{"id":7,"v":2}`)
    reordered = ("other_order", "body: another order")
    longer = ("longer", "body[]: the new list is longer than both old ones")
    (declared, bodies, (change, heading), example) = each(
      (
        "",
        ["[{one},{two}]", "[{two},{one}]", "[{one},{two}]"],
        reordered,
        example_at("body", "{one}; {two}", "{two}; {one}"),
      ),
      (
        "",
        [with_ids("1"), with_ids("1 3 2"), with_ids("1 2 3")],
        reordered,
        example_at("body", "id=1; id=2; id=3", "id=1; id=3; id=2"),
      ),
      (
        "",
        [strings("x a b x"), strings("b a x"), strings("a b x")],
        reordered,
        example_at("body", `"x"; "a"; "b"; "x"`, `"b"; "a"; "x"`),
      ),
      (
        "",
        [with_ids("1 2 3"), with_ids("1 2 3 4"), with_ids("2 3 4")],
        longer,
        example_at("body[id=4]", `{"id":4}`, `{"id":4}`),
      ),
      (
        "rename body[].id to uid",
        [with_ids("1 2 3"), items_with("uid", "1 2 3 4"), with_ids("2 3 4")],
        longer,
        example_at("body[uid=4]", `{"uid":4}`, `{"uid":4}`),
      ),
    )

    write_file("rules", declared)
    Peers.serve(bodies[0], bodies[1], bodies[2])
    run = oldnew("/a", "--rules rules")
    expect run.exit_code == 1 and not run.stdout.contains("\n2. ")
    expect run.stdout.contains("\n1. {heading}\n")
    expect run.stdout.contains(
      "   at:  {example.path}\n   old: {example.was else ""}\n   new: {example.now else ""}\n"
    )

    Peers.serve(bodies[0], bodies[1], bodies[2])
    expect printed(oldnew("/a", "--rules rules --json")).groups is [only]
      and only.change == change
      and only.smallest == example
  })
}
