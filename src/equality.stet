// A `=`, made ready for all the items of a link. Many of them may link to one answer, so what
// they're compared with is found once for each.
import ./agreement { Agreement, Linked }
import ./contract { Route }
import ./evidence { Judgment, Usable }
import ./exchange { Exchange }
import ./link { Lead, Link }
import ./listing { Listing, Reading }
import ./selector { Spot, Turn }

pub type Equality {
  pub readonly agreement: Agreement,
  sides: List<Usable<Side>>,  // for each answer

  // The request and the place of one or two items for each answer. So that every value that differs
  // there is named, these items are compared with all of them, and not with the stand-ins.
  pub readonly representatives: Set<(Text, Text)>,
  pub readonly items: ProofOnly<List<Linked>>,  // those that they were chosen from
}
  claim @agreement.can_represent(@representatives, @items)

// What one answer has for the right of the `=`.
data Side { bodies: List<Spot>, stand_ins: List<Spot> }

// Whether it was made from just what a link can read of these answers.
pub spec fn Equality.is_for(self, target: Route, answers: [Listing]) -> Bool {
  @sides.size == answers.size and every at, answer in answers {
    is_side_of(@sides[at], @agreement, answer.reading(target, @agreement.there))
  }
}

spec fn is_side_of(found: Usable<Side>, agreement: Agreement, reading: Reading) -> Bool {
  match reading {
    :usable(bodies, _) => found is :usable(side)
      and identical(side.bodies, bodies)
      and identical(side.stand_ins, agreement.stand_ins(bodies))
    :unusable(gap) => found is :unusable(why) and why == gap
  }
}

// Whether its representatives were chosen from all of the link's items, where it needs any.
pub spec fn Equality.has_items_of(
  self,
  link: Link,
  target: Route,
  source: Route,
  exchanges: [Exchange],
) -> Bool {
  not @agreement.there.picks_many() or are_all_linked(@items, link, target, source, exchanges)
}

// The link leads from the `exchanges` of `source` to the `answers` of `target`.
pub fn Equality.of(
  agreement: Agreement,
  link: Link,
  target: Route,
  source: Route,
  exchanges: [Exchange],
  take answers: List<Listing>,
) -> Equality {
  from answers
  claim identical(result.agreement, agreement) and result.is_for(target, answers)
  claim result.has_items_of(link, target, source, exchanges)

  // Without a [*] there's only one value, which stands in for itself.
  items: List<Linked> = if agreement.there.picks_many() {
    linked_items(link, target, source, exchanges)
  } else {
    []
  }

  Equality {
    agreement,
    sides: answers.map(answer => side_of(agreement, target, answer)),
    representatives: agreement.representatives(items),
    items: proof_only(items),
  }
}

fn side_of(agreement: Agreement, target: Route, answer: Listing) -> Usable<Side> {
  from answer
  claim is_side_of(result, agreement, answer.reading(target, agreement.there))
  claim if result is :usable(side) {
    agreement.can_stand_in(side.stand_ins, agreement.holders(side.bodies))
  }

  match take answer.reading(target, agreement.there) {
    :usable(bodies, _) => :usable(Side { stand_ins: agreement.stand_ins(bodies), bodies })
    :unusable(gap) => :unusable(gap)
  }
}

// Judges an item of the answer to `request` against `answer`, whose position is `at`.
pub fn Equality.judge(self, request: Str, item: Spot, answer: Listing, at: Size) -> Judgment {
  claim match @sides[at] {
    :unusable(_) => result.findings is [:passed_over(_, _)]
    :usable(side) => if @representatives.has((request, item.place)) {
      result.findings == @agreement.check_equal(item, @agreement.holders(side.bodies))
    } else {
      result.findings == @agreement.check_equal(item, side.stand_ins)
    }
  }

  // Every value that differs from a representative is named.
  claim if @sides[at] is :usable(side) and @representatives.has((request, item.place)) {
    every holder in @agreement.holders(side.bodies) {
      every way: List<Turn> {
        not @agreement.differs(item, holder, way)
          or result.findings.any(finding => @agreement.names(finding, holder))
      }
    }
  }

  side = match @sides[at] {
    :usable(found) => found
    :unusable(gap) => return answer.pass_over_body(gap)
  }

  findings = if @representatives.has((request, item.place)) {
    @agreement.check_equal(item, @agreement.holders(side.bodies))
  } else {
    @agreement.check_equal(item, side.stand_ins)
  }

  // A `=` is only kept if every value agrees, and so if the first does.
  Judgment { findings, witness: side.stand_ins[0].address }
}

// Each item that the link finds a lead for.
fn linked_items(link: Link, target: Route, source: Route, exchanges: [Exchange]) -> List<Linked> {
  from exchanges
  claim are_all_linked(result, link, target, source, exchanges)

  var items = List<Linked>()
  for exchange in exchanges { items.append(linked_in(link, target, source, exchange)) }

  items
}

fn linked_in(link: Link, target: Route, source: Route, exchange: Exchange) -> List<Linked> {
  from exchange
  claim every lead: Lead {
    not is_lead_in(lead, exchange, source, link, target)
      or result.any(each => is_of(each, exchange, lead))
  }

  claim every each in result {
    any lead: Lead {
      is_lead_in(lead, exchange, source, link, target) and is_of(each, exchange, lead)
    }
  }

  :usable(body) = exchange.body(source) else return []
  var items = List<Linked>()
  harvests = link.harvest(target.path, exchange.argument_sets, body)
  spec all = harvests
  for at, harvest in take harvests {
    invariant every i in 0..at {
      if all[i] is :lead(lead) { items.any(each => is_of(each, exchange, lead)) }
    }

    if take harvest is :lead(lead) {
      items.push(Linked {
        request: exchange.request(),
        address: Str(lead.call.path),
        item: lead.item,
      })
    }
  }

  items
}

// Whether the link finds this lead in the exchange's body.
pub spec fn is_lead_in(
  lead: Lead,
  exchange: Exchange,
  source: Route,
  link: Link,
  target: Route,
) -> Bool {
  exchange.body(source) is :usable(body)
    and link.harvest(target.path, exchange.argument_sets, body)
      .any(harvest => harvest is :lead(found) and identical(found, lead))
}

// Whether these are just the items that the link finds a lead for.
pub spec fn are_all_linked(
  items: [Linked],
  link: Link,
  target: Route,
  source: Route,
  exchanges: [Exchange],
) -> Bool {
  (every exchange in exchanges {
    every lead: Lead {
      not is_lead_in(lead, exchange, source, link, target)
        or items.any(each => is_of(each, exchange, lead))
    }
  })
    and every each in items {
      any exchange in exchanges {
        any lead: Lead {
          is_lead_in(lead, exchange, source, link, target) and is_of(each, exchange, lead)
        }
      }
    }
}

spec fn is_of(linked: Linked, exchange: Exchange, lead: Lead) -> Bool {
  linked.request == exchange.request()
    and linked.address == lead.call.path
    and identical(linked.item, lead.item)
}
