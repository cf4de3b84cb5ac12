// Runs the real main against a fake service, on a simulated network and clock. The tests that do so
// are in tests/command/.
import gzip
import server/scenarios {
  CommandResult, FakeResponse, PeerRequest, Peers, peer_address, run_command,
}

// Answers each path in `pages` with its body, and any other with 404. A path's first tries get its
// `upsets` instead. A page of a listing is told apart by its `cursor`, as in "/a at b".
pub shared type FakeService {
  pub pages: Map<Text, Text> = Map(),
  pub upsets: Map<Text, List<FakeResponse>> = Map(),
  pub requests: List<PeerRequest> = [],
}

pub fn path_of(request: PeerRequest) -> Text {
  path = "/" + request.route[1..].join("/")
  if request.query.get("cursor") is some(cursor) { "{path} at {cursor}" } else { path }
}

pub FakeService is Peers {
  fn respond(edit self, request: PeerRequest) -> FakeResponse {
    expect request.route[0] == "GET"  // Checking only reads.

    @requests.push(request)
    if edit @upsets.get(path_of(request)) is some(left) and not left.is_empty() {
      return left.remove(0)
    }

    body = @pages.get(path_of(request)) else return FakeResponse { status: 404 }
    FakeResponse { body }
  }
}

pub fn FakeService.serve(edit self, path: Str, body: Str) { @pages[path] = body }

pub fn FakeService.upset(edit self, path: Str, responses: [FakeResponse]) {
  @upsets[path] = responses
}

pub fn with_contract(contract: Str, scene: fn()) {
  _ = peer_address("shop")
  scenarios.run(main, autostart: false, files: [("shop.contract", contract)], scene)
}

pub fn check(options: Str = "") -> CommandResult {
  run_command("shop.contract {peer_address("shop")} {options}")
}

pub const books =
  `route books GET /books { body list of { id: int, note: optional nullable text } }`

pub fn slow_down(retry_after: Str) -> FakeResponse {
  FakeResponse { status: 429, headers: [("retry-after", retry_after)] }
}

// What the service does to its bodies. None of it changes what the headers ask for.
pub type Packing = plain | zipped | zipped_and_cut | only_called_zipped

pub fn Packing.pack(self, take response: FakeResponse) -> FakeResponse {
  zipped = gzip.compress(response.body)
  binary_body: List<u8> = match self {
    :plain => return response
    :zipped => zipped
    :zipped_and_cut => zipped[..zipped.size / 2]
    :only_called_zipped => response.body.bytes
  }

  headers = response.headers + [("content-encoding", "gzip")]
  FakeResponse { ..response, headers, binary_body }
}
