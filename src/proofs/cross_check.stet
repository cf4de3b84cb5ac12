// Why comparing the representatives with every value names all that differ from any item.
part of cross_check

// Whether these are just the items that the link finds a lead for.
spec fn are_all_linked(
  items: [Linked],
  link: Link,
  target: Route,
  source: Route,
  exchanges: [Exchange],
) -> Bool {
  (every exchange in exchanges {
    every lead: Lead {
      not is_lead_in(lead, exchange, source, link, target)
        or items.any(each => is_of(each, exchange, lead))
    }
  })
    and every each in items {
      any exchange in exchanges {
        any lead: Lead {
          is_lead_in(lead, exchange, source, link, target) and is_of(each, exchange, lead)
        }
      }
    }
}

spec fn is_of(linked: Linked, exchange: Exchange, lead: Lead) -> Bool {
  linked.request == exchange.request()
    and linked.address == lead.call.path
    and identical(linked.item, lead.item)
}

// Whether the looks name each value that differs from this item, if it's one of the
// representatives.
spec fn Trial.is_thorough(self, looks: [Look], request: Str, lead: Lead) -> Bool {
  if @question is :agreement(agreement)
      and agreement.relation == :equal
      and @representatives.has((request, lead.item.place))
      and @positions.get(Str(lead.call.path)) is some(at) {
    names_offenders(looks, agreement, lead.item, @target, @answers[at])
  } else {
    true
  }
}

// More looks name no less.
proof fn stays_thorough(trial: Trial, few: [Look], all: [Look]) {
  require every look in few { all.has(look) }
  claim every request: Text {
    every lead: Lead {
      not trial.is_thorough(few, request, lead) or trial.is_thorough(all, request, lead)
    }
  }
}

// If no two answers have one address, then comparing the representatives is enough for every item.
proof fn named_for_every_answer(
  trial: Trial,
  agreement: Agreement,
  looks: [Look],
  source: Route,
  exchanges: [Exchange],
) {
  require identical(trial.question, :agreement(agreement)) and agreement.relation == :equal
  require trial.answers.all_distinct(each => each.address)
  require agreement.can_represent(trial.representatives, trial.items)
  require are_all_linked(trial.items, trial.link, trial.target, source, exchanges)
  require every exchange in exchanges {
    every lead: Lead {
      not is_lead_in(lead, exchange, source, trial.link, trial.target)
        or trial.is_thorough(looks, exchange.request(), lead)
    }
  }

  claim names_every_offender(
    looks, agreement, trial.link, source, exchanges, trial.target, trial.answers,
  )

  prove every at, answer in trial.answers { trial.positions.get(answer.address) == at }
  prove every at, answer in trial.answers {
    every exchange in exchanges {
      every lead: Lead {
        not is_lead_in(lead, exchange, source, trial.link, trial.target)
          or answer.address != lead.call.path
          or names_offenders(looks, agreement, lead.item, trial.target, answer)
      }
    }
  } by {
    named_for_chosen(trial, agreement, looks, source, exchanges, at)
    named_for_all(agreement, trial.representatives, trial.items, looks, trial.target, answer)
    named_for_leads(trial, agreement, looks, source, exchanges, answer)
  }
}

// Naming what differs from an answer's representatives names what differs from any of its items.
proof fn named_for_all(
  agreement: Agreement,
  chosen: Set<(Text, Text)>,
  items: [Linked],
  looks: [Look],
  target: Route,
  answer: Listing,
) {
  claim if agreement.can_represent(chosen, items)
      and (every other in items {
        other.address != answer.address
          or not chosen.has((other.request, other.item.place))
          or names_offenders(looks, agreement, other.item, target, answer)
      }) {
    every each in items {
      each.address != answer.address or names_offenders(looks, agreement, each.item, target, answer)
    }
  }
}

// The rest only restate a fact about leads as one about the trial's items, or the other way round.
proof fn named_for_chosen(
  trial: Trial,
  agreement: Agreement,
  looks: [Look],
  source: Route,
  exchanges: [Exchange],
  at: Size,
) {
  require at < trial.answers.size and trial.positions.get(trial.answers[at].address) == at
  require identical(trial.question, :agreement(agreement)) and agreement.relation == :equal
  claim if are_all_linked(trial.items, trial.link, trial.target, source, exchanges)
      and (every exchange in exchanges {
        every lead: Lead {
          not is_lead_in(lead, exchange, source, trial.link, trial.target)
            or trial.is_thorough(looks, exchange.request(), lead)
        }
      }) {
    every other in trial.items {
      other.address != trial.answers[at].address
        or not trial.representatives.has((other.request, other.item.place))
        or names_offenders(looks, agreement, other.item, trial.target, trial.answers[at])
    }
  }

  named_for_one(trial, agreement, looks, at)
}

proof fn named_for_leads(
  trial: Trial,
  agreement: Agreement,
  looks: [Look],
  source: Route,
  exchanges: [Exchange],
  answer: Listing,
) {
  claim if are_all_linked(trial.items, trial.link, trial.target, source, exchanges)
      and (every each in trial.items {
        each.address != answer.address
          or names_offenders(looks, agreement, each.item, trial.target, answer)
      }) {
    every exchange in exchanges {
      every lead: Lead {
        not is_lead_in(lead, exchange, source, trial.link, trial.target)
          or answer.address != lead.call.path
          or names_offenders(looks, agreement, lead.item, trial.target, answer)
      }
    }
  }
}

proof fn named_for_one(trial: Trial, agreement: Agreement, looks: [Look], at: Size) {
  require at < trial.answers.size and trial.positions.get(trial.answers[at].address) == at
  require identical(trial.question, :agreement(agreement)) and agreement.relation == :equal
  claim every request: Text {
    every lead: Lead {
      if trial.is_thorough(looks, request, lead)
          and trial.answers[at].address == lead.call.path
          and trial.representatives.has((request, lead.item.place)) {
        names_offenders(looks, agreement, lead.item, trial.target, trial.answers[at])
      }
    }
  }
}
