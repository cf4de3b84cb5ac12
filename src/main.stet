// contract-check CONTRACT URL
//
// Calls the service at URL, and reports which of the contract's promises it keeps.
import cli
import client
import io
import settings
import system
import web
import ./address
import ./assessment
import ./crawl
import ./parser/parser
import ./queues
import ./report
import ./service

// Checking only reads, and a redirect can't lead it anywhere else.
claim before web.Client.send(_, _, call) { call.method == "GET" and call.max_redirects == 0 }
claim never uses web.Http except [web.Client.send]

// No request can go round the wait that the service has asked for.
claim never uses web.Client.send except [service.Service.send]

// Each request is one of the crawl's visits, and is tried at most three times, at the address that
// the visit is for. The crawl's own claims say which addresses those are.
claim before service.Service.get(_, _, _) inside crawl.visit { service.Service.get never called }
claim before web.Client.send(_, _, _) inside service.Service.get { web.Client.send.calls.size < 3 }

claim before web.Client.send(_, path, _) {
  last queues.Queues.next returned some(task) and address.for_client(task.call.path) == path
}

// Checks a running service against a contract. If SERVICE_TOKEN is set, it's sent as a bearer
// token.
data Options {
  contract: cli.File,
  url: cli.Setting,
  sample: Sample?,         // make at most N requests to each route
  timeout: Timeout = 10s,  // how long to wait for each answer
  strict: Bool,            // fail if a promise is untested
  all: Bool,               // list every violation, and not just each promise's first five
}

Options is cli.Cli { contract as "CONTRACT", url as "URL" }

type Sample = Int where it >= 1
type Timeout = Duration where it > 0s, "has to be more than 0s"

// The check couldn't be made or reported.
type Failure { message: Text }

fn run(options: Options) -> u8 {
  source = io.read_text(options.contract.path()) catch e { fail Failure { message: "{e}" } }
  contract = parser.parse(source) catch e {
    fail Failure { message: "{options.contract.text()}:{e.line}:{e.column}: {e.message}" }
  }

  url = settings.parse_url(options.url.setting())
    else fail Failure { message: "URL has to be an http or https address" }
  var target = service.at(url, options.timeout) catch e {
    fail Failure { message: e.operator_message() }
  }

  // The report says which calls failed, so the client needn't log them too.
  answers = with Http = client.new_pool(quiet: true) {
    crawl.run(
      contract,
      target.site(),
      options.sample,
      (path, promised) => target.get(path, promised),
    )
  }

  result = assessment.assess(contract, answers)
  io.with_stdout(add => add(report.text(result, options.all))) catch e {
    fail Failure { message: "the report is incomplete: {e}" }
  }

  result.exit_code(options.strict)
}

fn main() -> u8 {
  options = cli.read<Options>("contract-check") catch e { return cli.report(e) }
  run(options) catch e {
    io.report(2, "contract-check: {system.unquoted_line(e.message)}")
  }
}
