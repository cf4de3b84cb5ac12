// Words an assessment for a person.
import printf
import ./assessment { Assessment, Section }
import ./evidence { Evidence, Promise }

const brief_violation_count = 5
const indent = "            "

pub fn text(assessment: Assessment, shows_all: Bool) -> Text {
  var lines = List<Text>()
  for section in assessment.sections {
    lines.push("{section.title} ({coverage(section)})")
    for promise in section.promises { lines.append(promise_lines(promise, shows_all)) }
    lines.push("")
  }

  if not assessment.unanswered.is_empty() {
    lines.push("No whole answer came for:")
    for each in assessment.unanswered { lines.push("  {each.request}: {each.reason}") }
    lines.push("")
  }

  lines.push(summary(assessment))

  // Much of this is the service's text, which mustn't be able to forge a line or drive a terminal.
  lines.map(line => "{printf.replace_control_chars(line)}\n").join("")
}

fn coverage(section: Section) -> Text {
  if not section.is_reachable { return "not called, as no chain of links leads to it" }
  if section.request_count == 0 { return "not called, as no identifier was found for it" }
  section.request_count.with_noun("request", "requests")
}

fn promise_lines(promise: Promise, shows_all: Bool) -> List<Text> {
  evidence = promise.evidence
  heading = "  {evidence.verdict().name.pad_end(10)}{promise.text}"
  details = match evidence.verdict() {
    :kept => return ["{heading}  ({support(evidence)})"]
    :broken => violation_lines(evidence, shows_all)
    :untested => evidence.gaps.map((gap, first) => {
      others = if first.count > 1 {
        " (and {(first.count - 1).with_commas()} more like it)"
      } else {
        ""
      }

      "{first.request}: {first.place} {gap.phrase}{others}"
    })
  }

  [heading] + details.map(line => indent + line)
}

fn support(evidence: Evidence) -> Text {
  witness = evidence.witness else panic("a kept promise has a witness")
  gaps = evidence.gaps.map((gap, first) => ", {first.count.with_commas()} {gap.label}")
  "{witness}; {evidence.held_count.with_commas()} checked{gaps.join("")}"
}

fn violation_lines(evidence: Evidence, shows_all: Bool) -> List<Text> {
  total = evidence.violations.size
  shown = evidence.violations.first_items(if shows_all { total } else { brief_violation_count })
  var lines = shown.map(each => "{each.request}: {each.place} {each.problem}")
  if shown.size < total {
    lines.push("and {(total - shown.size).with_commas()} more, which --all lists")
  }

  lines
}

fn summary(assessment: Assessment) -> Text {
  counts =
    evidence.Verdict.all.map(verdict => "{assessment.count(verdict).with_commas()} {verdict.name}")
  request_count = assessment.sections.sum(section => section.request_count)
  "{counts.join(", ")} ({request_count.with_noun("request", "requests")})"
}
