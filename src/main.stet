// oldnew --old URL --new URL REQUESTS
//
// Sends the same reads to an old service and its replacement, and reports how they really differ.
import cli
import client
import cores
import error
import io
import settings
import system
import tasks
import web
import ./addresses { Addresses }
import ./answer
import ./json_report
import ./lines
import ./outcome
import ./report
import ./requests { Request }
import ./rulebook { Rulebook }
import ./servers { Servers }
import ./tally { Tally }

// Whatever the input says, nothing but a read is sent.
claim before web.Client.send(_, _, call) { call.method == "GET" or call.method == "HEAD" }
claim never uses network except [web.Client.send]

// The jobs share one thread, and a call's time runs on while that's busy. So answers are only read
// and compared on other threads.
claim before answer.reply_of(_, _) inside on_another_thread { true }
claim before outcome.outcome_of(_, _) inside on_another_thread { true }

// Asks the old server, the new one and the old one again, and groups the real differences.
data Options {
  requests: cli.FileOrDash,  // a line such as "GET /books" for each request
  old_url: cli.Setting,      // the old server's address
  new_url: cli.Setting,      // the new server's address
  rules: cli.File?,          // what to ignore or allow, what was renamed and how to pair items
  headers: List<Text>,       // a header for every request, as in "Accept: application/json"
  jobs: Jobs = 1,            // how many requests to work on at once
  timeout: Duration = 10s,   // the time limit for each call
  json: Bool,                // print the report as JSON
} where timeout > 0s, "--timeout has to be more than 0"

type Jobs = Int where it >= 1

Options is cli.Cli {
  requests as "REQUESTS",
  old_url as "--old URL",
  new_url as "--new URL",
  jobs as "-j --jobs N",
  headers as "-H --header HEADER"
}

// Stops the run with no verdict on the servers.
data Trouble { message: Text }

fn connect(options: Options) -> Servers {
  old_url = settings.parse_url(options.old_url.setting())
    else fail Trouble { message: "--old isn't an http or https URL" }
  new_url = settings.parse_url(options.new_url.setting())
    else fail Trouble { message: "--new isn't an http or https URL" }
  headers = options.headers.map(given => parse_header(given))
  servers.at(old_url, new_url, headers, options.timeout) catch e {
    message: Text = match e {
      servers.UnusableToken(token) => "{token.name} has to be a token with no \"Bearer \", for a server that uses https or is on this machine"
      error.Error(bad_address) => bad_address.operator_message()
    }

    fail Trouble { message }
  }
}

fn parse_header(given: Str) -> (Text, Text) {
  (name, some(content)) = given.cut(':')
    else fail Trouble { message: "--header has to be NAME: VALUE" }
  if name.lower_ascii() is "authorization" | "proxy-authorization" | "cookie" | "dpop" {
    fail Trouble { message: "--header can't carry a credential. Set OLD_TOKEN and NEW_TOKEN" }
  }

  if name.lower_ascii() == "host" {
    fail Trouble { message: "--header can't set Host, which comes from each server's address" }
  }

  web.Request { headers: [(name, content.trim())] }.check() catch reason {
    fail Trouble { message: "--header: {reason}" }
  }

  (name, content.trim())
}

fn trouble_in(file: Str, mistake: lines.Mistake) -> Trouble {
  Trouble { message: "{file}:{mistake.line}: {mistake.message}" }
}

// The whole list is checked before anything is sent.
fn read_requests(file: cli.FileOrDash, both: Servers) -> List<Request> {
  bytes = io.reader_or_stdin(file.path()).read_all() catch e { fail Trouble { message: "{e}" } }
  text = bytes.utf8() else fail Trouble { message: "{file.text()} isn't UTF-8" }
  list = requests.parse(text) catch mistake { fail trouble_in(file.text(), mistake) }
  if list.is_empty() { fail Trouble { message: "{file.text()} has no requests" } }
  if list.first_where(request => not both.can_send(request)) is some(request) {
    message = "this path can't be added to a server's address"
    fail trouble_in(file.text(), lines.Mistake { line: request.line, message })
  }

  list
}

fn read_rules(given: cli.File?, own: Addresses) -> Rulebook {
  file = given else return Rulebook.empty()
  text = io.read_text(file.path()) catch e { fail Trouble { message: "{e}" } }
  rulebook.parse(text, own) catch mistake { fail trouble_in(file.text(), mistake) }
}

// Each outcome is added as it comes, so that only the answers in flight are held in memory.
shared port Totals = Tally { add, snapshot }

fn check_all(list: [Request], both: Servers, book: Rulebook, jobs: Jobs) -> Tally {
  // Each request is added to the tally once, with the outcome of its own replies and rules.
  claim Tally.add.calls.size == list.size
  claim every request in list { Tally.add(_, request) called }
  claim before Tally.add(_, request, added) {
    any check_one(asked, asked_of, under) returned found {
      asked == request and identical((asked_of, under, found), (both, book, added))
    }
  }

  // The tally is read after that.
  claim before Tally.snapshot(_) {
    every request in list { Tally.add(_, request) returned _ }
  }

  claim last Tally.snapshot returned totals and identical(totals, result)

  with Totals = Tally.new() {
    tasks.each_index(list.size, max_tasks: jobs, index => {
      request = list[index]
      Totals.add(request, check_one(request, both, book))
    })

    Totals.snapshot()
  }
}

fn check_one(request: Request, both: Servers, book: Rulebook) -> outcome.Outcome {
  claim Servers.ask.calls.size == 1
  claim any Servers.ask(asked_of, asked) returned calls {
    identical(asked_of, both)
      and asked == request
      and identical(
        result,
        outcome.outcome_of(calls.replies(request), book.rules_for(request.target)),
      )
  }

  calls = both.ask(request)
  on_another_thread(
    () => outcome.outcome_of(calls.replies(request), book.rules_for(request.target))
  )
}

// The other jobs' calls go on while this waits.
fn on_another_thread<R: Copy + Owned>(work: pure fn() -> R) -> R {
  claim identical(result, work())

  cores.compute(work) else panic("a job has no deadline, and is never canceled")
}

fn run(options: Options) -> u8 {
  // The list and the rules are checked before anything is sent, and then the whole list is run.
  claim before check_all(list, _, book, _) {
    read_requests returned list and any read_rules(_, _) returned given { identical(given, book) }
  }

  claim never uses web.Client.send except [check_all]
  claim check_all.calls.size <= 1

  // The exit code is that tally's.
  claim if succeeds {
    last check_all returned totals and result == totals.exit_code()
  }

  both = connect(options)
  book = read_rules(options.rules, addresses.of(options.old_url.text(), options.new_url.text()))
  list = read_requests(options.requests, both)

  // The report says which calls failed, so the client needn't log them.
  with Http = client.new_pool(quiet: true) {
    totals = check_all(list, both, book, options.jobs)
    output = if options.json { json_report.text(totals) } else { report.text(totals) }
    io.write_stdout(output) catch e { fail Trouble { message: "the report is incomplete: {e}" } }

    totals.exit_code()
  }
}

fn main() -> u8 {
  // Only --help can end in success without a run that did.
  claim if result == 0 { run returned 0 or cli.read<Options> failed _ }

  options = cli.read<Options>("oldnew") catch e { return cli.report(e) }
  run(options) catch trouble {
    io.report(2, "oldnew: {system.unquoted_line(trouble.message)}")
  }
}
