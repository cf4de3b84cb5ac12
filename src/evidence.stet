// What the responses showed about one promise, and the verdict that follows from it.

// Why a response said nothing about a promise. `label` follows a count, and `phrase` a place.
pub table Gap  | label: Str                 | phrase: Str {
  absent       | "absent"                   | "is absent"
  null         | "null"                     | "is null"
  empty        | "empty"                    | "is empty"
  wrong_type   | "of another type"          | "is of another type"
  lone         | "with nothing to compare"  | "has fewer than two items"
  no_tie       | "with no ties"             | "has no tie for this key to break"
  tie          | "tied"                     | "ties with the item before it"
  no_boundary  | "not next to a null"       | "isn't where nulls and other values meet"
  unsendable   | "not safe to send"         | "can't be sent, since it would name another path"
  not_sampled  | "not sampled"              | "leads to a request that --sample left out"
  not_sent     | "not sent"                 | "is missing, as the request was not sent"
  no_answer    | "unanswered"               | "didn't arrive"
  wrong_status | "with the wrong status"    | "came with the wrong status"
  not_json     | "not JSON"                 | "isn't JSON"
  one_page     | "with one page"            | "ends on its first page"
  incomplete   | "in an incomplete listing" | "is in an incomplete listing"
  out_of_reach | "that can't be followed"   | "is an address that can't be followed"
}

// A report never has the same words for two gaps.
claim every first: Gap {
  every second: Gap {
    first == second or first.label != second.label and first.phrase != second.phrase
  }
}

// A part of a response that a promise can be tried on, or why there's none.
pub type Usable<T> = usable(T) | unusable(Gap)

// What one look at one place in a response showed.
pub type Finding = held | violated(place: Text, problem: Text) | passed_over(place: Text, gap: Gap)

// A finding, and the request whose response it's about.
pub data Look { request: Text, finding: Finding }

// What came of judging an item against the answer that it links to. `witness` is the address of the
// page there that shows any finding that held.
pub data Judgment { findings: List<Finding>, witness: Str }

pub data Violation { request: Text, place: Text, problem: Text }

// How often a gap came up, and where it first did.
pub data Sighting { request: Text, place: Text, count: Int }

pub type Verdict = kept | broken | untested

pub type Evidence {
  pub readonly witness: Text? = none,  // the first request whose response bore the promise out
  pub readonly held_count: Int = 0,
  pub readonly violations: List<Violation> = [],
  pub readonly gaps: Map<Gap, Sighting> = Map(),
  pub readonly looks: ProofOnly<List<Look>> = proof_only([]),  // all that was recorded
}
  // The witness is a request in which the promise held, and there is one if it ever did.
  claim match @witness {
    some(request) => @looks.has(Look { request, finding: :held })
    none => @looks.all(look => look.finding is not :held)
  }

  // The violations are just those that were found, each with its own request.
  claim every each: Violation {
    @violations.has(each)
      == @looks.has(Look { request: each.request, finding: :violated(each.place, each.problem) })
  }

  // A gap is shown at a place where it came up, and none is left out.
  claim every gap, first in @gaps {
    @looks.has(Look { request: first.request, finding: :passed_over(first.place, gap) })
  }
  claim every look in @looks {
    if look.finding is :passed_over(_, gap) { @gaps.has(gap) }
  }

pub data Promise { text: Text, evidence: Evidence }

pub fn Evidence.new() -> Evidence {
  claim result.verdict() == :untested and result.looks.size == 0

  Evidence {}
}

pub fn Evidence.verdict(self) -> Verdict {
  claim (result == :broken) == @looks.any(look => look.finding is :violated(_, _))
  claim (result == :untested) == @looks.all(look => look.finding is :passed_over(_, _))

  prove every look in @looks {
    if look.finding is :violated(place, problem) {
      @violations.has(Violation { request: look.request, place, problem })
    }
  }

  if not @violations.is_empty() { :broken } else if @witness is none { :untested } else { :kept }
}

// Adds one finding from the response to `request`. Nothing else changes the evidence.
pub fn Evidence.record(edit self, request: Str, finding: Finding) {
  claim @looks == old @looks + [Look { request, finding }]

  // One violation breaks a promise for good, and nothing else does.
  claim (@verdict() == :broken) == ((old self).verdict() == :broken or finding is :violated(_, _))

  // A promise stays untested for exactly as long as it's only passed over.
  claim (@verdict() == :untested)
    == ((old self).verdict() == :untested and finding is :passed_over(_, _))

  // Each violation is kept with its request and its place, and none is lost or made up.
  claim match finding {
    :violated(place, problem) =>
      @violations == old @violations + [Violation { request, place, problem }]
    :held | :passed_over(_, _) => @violations == old @violations
  }

  // The request that's given for a kept promise is one in which it held.
  claim @witness == old @witness or (finding is :held and @witness == request)

  match finding {
    :held => {
      if @witness is none { @witness = request }
      @held_count += 1
    }
    :violated(place, problem) => @violations.push(Violation { request, place, problem })
    :passed_over(place, gap) => {
      edit sighting = @gaps.get_or_insert_by(gap, () => Sighting { request, place, count: 0 })
      sighting.count += 1
    }
  }

  @looks = proof_only(@looks + [Look { request, finding }])
}

pub fn Evidence.record_all(edit self, request: Str, findings: [Finding]) {
  claim every look: Look {
    @looks.has(look)
      == ((old @looks).has(look) or look.request == request and findings.has(look.finding))
  }

  claim (@verdict() == :broken)
    == ((old self).verdict() == :broken or findings.any(each => each is :violated(_, _)))
  claim (@verdict() == :untested)
    == ((old self).verdict() == :untested and findings.all(each => each is :passed_over(_, _)))
  claim every violation in old @violations { @violations.has(violation) }
  claim every finding in findings {
    if finding is :violated(place, problem) {
      @violations.has(Violation { request, place, problem })
    }
  }

  for finding in findings { @record(request, finding) }
}

pub fn Evidence.record_looks(edit self, looks: [Look]) {
  claim @looks == old @looks + looks

  for look in looks { @record(look.request, look.finding) }
}
