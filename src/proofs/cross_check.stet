// Why comparing the representatives with every value names all that differ from any item.
part of cross_check

// Whether the looks name each value that differs from this item, if it's one of the
// representatives.
spec fn Trial.is_thorough(self, looks: [Look], request: Str, lead: Lead) -> Bool {
  if @method is :equal(equal)
      and equal.representatives.has((request, lead.item.place))
      and @positions.get(Str(lead.call.path)) is some(at) {
    names_offenders(looks, equal.agreement, lead.item, @target, @answers[at])
  } else {
    true
  }
}

// More looks name no less.
proof fn stays_thorough(trial: Trial, few: [Look], all: [Look]) {
  require every look in few { all.has(look) }
  claim every request: Text {
    every lead: Lead {
      not trial.is_thorough(few, request, lead) or trial.is_thorough(all, request, lead)
    }
  }
}

// This only restates a fact about harvests as one about their leads.
proof fn thorough_for_harvests(trial: Trial, request: Str, harvests: [Harvest], looks: [Look]) {
  require every harvest in harvests {
    if harvest is :lead(lead) { trial.is_thorough(looks, request, lead) }
  }

  claim every lead: Lead {
    if harvests.any(harvest => harvest is :lead(found) and identical(found, lead)) {
      trial.is_thorough(looks, request, lead)
    }
  }
}

// A `=` that has chosen from all of its link's items names every offender.
proof fn named_if_chosen(trial: Trial, looks: [Look], source: Route, exchanges: [Exchange]) {
  require trial.answers.all_distinct(each => each.address)
  require every exchange in exchanges {
    every lead: Lead {
      not is_lead_in(lead, exchange, source, trial.link, trial.target)
        or trial.is_thorough(looks, exchange.request(), lead)
    }
  }

  claim if trial.method is :equal(equal)
      and are_all_linked(equal.items, trial.link, trial.target, source, exchanges) {
    names_every_offender(
      looks, equal.agreement, trial.link, source, exchanges, trial.target, trial.answers,
    )
  }

  if trial.method is :equal(equal)
      and are_all_linked(equal.items, trial.link, trial.target, source, exchanges) {
    named_for_every_answer(trial, equal, looks, source, exchanges)
  }
}

// If no two answers have one address, then comparing the representatives is enough for every item.
proof fn named_for_every_answer(
  trial: Trial,
  equal: Equality,
  looks: [Look],
  source: Route,
  exchanges: [Exchange],
) {
  require identical(trial.method, :equal(equal))
  require trial.answers.all_distinct(each => each.address)
  require are_all_linked(equal.items, trial.link, trial.target, source, exchanges)
  require every exchange in exchanges {
    every lead: Lead {
      not is_lead_in(lead, exchange, source, trial.link, trial.target)
        or trial.is_thorough(looks, exchange.request(), lead)
    }
  }

  claim names_every_offender(
    looks, equal.agreement, trial.link, source, exchanges, trial.target, trial.answers,
  )

  prove every at, answer in trial.answers { trial.positions.get(answer.address) == at }
  prove every at, answer in trial.answers {
    every exchange in exchanges {
      every lead: Lead {
        not is_lead_in(lead, exchange, source, trial.link, trial.target)
          or answer.address != lead.call.path
          or names_offenders(looks, equal.agreement, lead.item, trial.target, answer)
      }
    }
  } by {
    named_for_chosen(trial, equal, looks, source, exchanges, at)
    named_for_all(equal.agreement, equal.representatives, equal.items, looks, trial.target, answer)
    named_for_leads(trial, equal, looks, source, exchanges, answer)
  }
}

// Naming what differs from an answer's representatives names what differs from any of its items.
proof fn named_for_all(
  agreement: Agreement,
  chosen: Set<(Text, Text)>,
  items: [Linked],
  looks: [Look],
  target: Route,
  answer: Listing,
) {
  claim if agreement.can_represent(chosen, items)
      and (every other in items {
        other.address != answer.address
          or not chosen.has((other.request, other.item.place))
          or names_offenders(looks, agreement, other.item, target, answer)
      }) {
    every each in items {
      each.address != answer.address or names_offenders(looks, agreement, each.item, target, answer)
    }
  }
}

// The rest only restate a fact about leads as one about the trial's items, or the other way round.
proof fn named_for_chosen(
  trial: Trial,
  equal: Equality,
  looks: [Look],
  source: Route,
  exchanges: [Exchange],
  at: Size,
) {
  require at < trial.answers.size and trial.positions.get(trial.answers[at].address) == at
  require identical(trial.method, :equal(equal))
  claim if are_all_linked(equal.items, trial.link, trial.target, source, exchanges)
      and (every exchange in exchanges {
        every lead: Lead {
          not is_lead_in(lead, exchange, source, trial.link, trial.target)
            or trial.is_thorough(looks, exchange.request(), lead)
        }
      }) {
    every other in equal.items {
      other.address != trial.answers[at].address
        or not equal.representatives.has((other.request, other.item.place))
        or names_offenders(looks, equal.agreement, other.item, trial.target, trial.answers[at])
    }
  }

  named_for_one(trial, equal, looks, at)
}

proof fn named_for_leads(
  trial: Trial,
  equal: Equality,
  looks: [Look],
  source: Route,
  exchanges: [Exchange],
  answer: Listing,
) {
  claim if are_all_linked(equal.items, trial.link, trial.target, source, exchanges)
      and (every each in equal.items {
        each.address != answer.address
          or names_offenders(looks, equal.agreement, each.item, trial.target, answer)
      }) {
    every exchange in exchanges {
      every lead: Lead {
        not is_lead_in(lead, exchange, source, trial.link, trial.target)
          or answer.address != lead.call.path
          or names_offenders(looks, equal.agreement, lead.item, trial.target, answer)
      }
    }
  }
}

proof fn named_for_one(trial: Trial, equal: Equality, looks: [Look], at: Size) {
  require at < trial.answers.size and trial.positions.get(trial.answers[at].address) == at
  require identical(trial.method, :equal(equal))
  claim every request: Text {
    every lead: Lead {
      if trial.is_thorough(looks, request, lead)
          and trial.answers[at].address == lead.call.path
          and equal.representatives.has((request, lead.item.place)) {
        names_offenders(looks, equal.agreement, lead.item, trial.target, trial.answers[at])
      }
    }
  }
}
