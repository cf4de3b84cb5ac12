// An `in`, made ready for all the items of a link. Many of them may link to one answer, so its
// candidates are found once.
import ./agreement { Agreement, Candidates }
import ./contract { Route }
import ./evidence { Judgment, Usable }
import ./listing { Listing }
import ./selector { Spot }

pub type Membership {
  pub readonly agreement: Agreement,
  candidates: List<Usable<Candidates>>,  // for each answer
}

// Whether it was made from just what a link can read of these answers.
pub spec fn Membership.is_for(self, target: Route, answers: [Listing]) -> Bool {
  @candidates.size == answers.size and every at, answer in answers {
    are_candidates_of(@candidates[at], @agreement, target, answer)
  }
}

spec fn are_candidates_of(
  found: Usable<Candidates>,
  agreement: Agreement,
  target: Route,
  answer: Listing,
) -> Bool {
  match answer.reading(target, agreement.there) {
    :usable(bodies, is_whole) => found is :usable(candidates)
      and candidates.are_from(agreement.there.select_all(bodies))
      and candidates.address == answer.address
      and candidates.is_whole == is_whole
    :unusable(gap) => found is :unusable(why) and why == gap
  }
}

pub fn Membership.of(
  agreement: Agreement,
  target: Route,
  take answers: List<Listing>,
) -> Membership {
  from answers
  claim identical(result.agreement, agreement) and result.is_for(target, answers)

  Membership { agreement, candidates: answers.map(each => candidates_of(agreement, target, each)) }
}

fn candidates_of(agreement: Agreement, target: Route, answer: Listing) -> Usable<Candidates> {
  from answer
  claim are_candidates_of(result, agreement, target, answer)

  match take answer.reading(target, agreement.there) {
    :usable(bodies, is_whole) => :usable(agreement.candidates(answer.address, bodies, is_whole))
    :unusable(gap) => :unusable(gap)
  }
}

// Judges an item against `answer`, whose position is `at`.
pub fn Membership.judge(self, item: Spot, answer: Listing, at: Size) -> Judgment {
  claim match @candidates[at] {
    :unusable(_) => result.findings is [:passed_over(_, _)]
    :usable(candidates) => result.findings == [@agreement.check_among(item, candidates)]
  }

  candidates = match @candidates[at] {
    :usable(found) => found
    :unusable(gap) => return answer.pass_over_body(gap)
  }

  finding = @agreement.check_among(item, candidates)
  witness = if finding is :held and answer.pages.size > 1 {
    @agreement.page_with_match(item, candidates) else panic("an `in` only holds on a match")
  } else {
    answer.address
  }

  Judgment { findings: [finding], witness }
}
