// Runs the whole check, from a contract's text to its report, on a service that a test plays.
import web
import ../assessment { Assessment }
import ../contract { Status }
import ../crawl
import ../parser/parser
import ../reply { Reply }
import ../report

pub const origin = "https://shop.example"

pub data Run {
  requests: List<Text>,
  assessment: Assessment,
  report: Text,
  exit_code: u8,
  strict_exit_code: u8,
}

// The promises that have this verdict.
pub fn Run.marked(self, verdict: Str) -> List<Text> {
  @report.lines().filter_map(line => Text((try line.strip_prefix("  {verdict} ")).trim()))
}

pub fn Run.verdict(self, promise: Str) -> Text {
  ["kept", "broken", "untested"].first_where(
    verdict => @marked(verdict).any(line => line.cut_text("  (").0 == promise)
  ) else panic("every promise is reported")
}

// The lines below a promise that's broken or untested.
pub fn Run.details(self, promise: Str) -> List<Text> {
  rest = @report.cut_text("  {promise}\n").1 else panic("no such promise has details")
  lines = rest.lines()
  end = lines.find_where(line => not line.starts_with("     ")) else lines.size
  lines[..end].map(line => Text(line.trim()))
}

// `get` is as for `crawl.run`.
pub fn check_site(
  site: web.Site,
  contract_text: Str,
  sample: Int?,
  get: fn(Url, Status) -> Reply?,
) -> Run {
  parsed = parser.parse(contract_text)
  var requests = List<Text>()
  result = assessment.assess(parsed, crawl.run(parsed, site, sample, (path, promised) => {
    requests.push(Str(path))
    get(path, promised)
  }))

  Run {
    requests,
    report: report.text(result, shows_all: true),
    exit_code: result.exit_code(is_strict: false),
    strict_exit_code: result.exit_code(is_strict: true),
    assessment: result,
  }
}

// The service is at /v1 of `origin`. `answer` gives the reply at an address below that.
pub fn check_replies(contract_text: Str, sample: Int?, answer: fn(Str) -> Reply?) -> Run {
  site = web.site("https://shop.example/v1")
  check_site(site, contract_text, sample, (path, _) => answer(Str(path)))
}

pub fn reply_with(status: u16, body: Str) -> Reply {
  Reply { status, body: reply.parse_body(body) }
}

pub fn no_reply() -> Reply { Reply { status: none, body: :missing("lost") } }

// `answer` gives the body at an address, or none to lose the connection.
pub fn check_with(contract_text: Str, sample: Int?, answer: fn(Str) -> Text?) -> Run {
  check_replies(contract_text, sample, address => {
    reply_with(200, answer(address) else return no_reply())
  })
}

// An address that isn't among the pages loses its connection.
pub fn check(contract_text: Str, pages: Map<Text, Text>, sample: Int? = none) -> Run {
  check_with(contract_text, sample, address => copy pages.get(address))
}

// An address that isn't among the pages gets a 404, with a body that would lead further if it were
// believed.
pub fn check_or_404(contract_text: Str, pages: Map<Text, Text>, sample: Int? = none) -> Run {
  check_replies(contract_text, sample, address => {
    reply_with(200, pages.get(address) else return reply_with(404, "[99]"))
  })
}
