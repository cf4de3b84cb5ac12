// Words an assessment for a person.
import ./assessment { Assessment, Section }
import ./evidence { Evidence, Promise }

const brief_violation_count = 5
const indent = "            "

pub fn text(assessment: Assessment, shows_all: Bool) -> Text {
  all_lines(assessment, shows_all).map(line => "{escaped(line)}\n").join("")
}

fn all_lines(assessment: Assessment, shows_all: Bool) -> List<Text> {
  // No promise's lines are left out.
  claim every section in assessment.sections {
    every promise in section.promises {
      every line in promise_lines(promise, shows_all) { result.has(line) }
    }
  }

  var lines = List<Text>()
  for section in assessment.sections {
    lines.push("{section.title} ({coverage(section)})")
    for promise in section.promises { lines.append(promise_lines(promise, shows_all)) }
    lines.push("")
  }

  if not assessment.unanswered.is_empty() {
    lines.push("No whole answer came for:")
    for each in assessment.unanswered { lines.push("  {each.request}: {each.reason}") }
    lines.push("")
  }

  left_out = assessment.sections.flat_map(left_out_lines)
  if not left_out.is_empty() { lines.append(left_out + [""]) }

  lines.push(summary(assessment))
  lines
}

// Much of a line is the service's text, which mustn't be able to forge a line or drive a terminal.
// Its names and values are in JSON's quotes, where an escape still says exactly what they were.
fn escaped(line: Str) -> Text {
  claim every byte in result.bytes { byte >= ' ' }
  claim result == line or line.chars.remaining().any(c => c.is_unsafe_to_print())

  if not line.chars.any(c => c.is_unsafe_to_print()) { return line }

  var shown = ""
  for c in line.chars {
    if c.is_unsafe_to_print() {
      for unit in "{c}".to_utf16() { shown.add("\\u{Int(unit).hex(4)}") }
    } else {
      shown.push_char(c)
    }
  }

  shown
}

fn coverage(section: Section) -> Text {
  if not section.is_reachable { return "not called, as no chain of links leads to it" }
  if section.request_count == 0 and section.left_out.is_empty() {
    return "not called, as no identifier was found for it"
  }

  section.request_count.with_noun("request", "requests")
}

fn left_out_lines(section: Section) -> List<Text> {
  section.left_out.map(each => {
    "{section.name}: {each.count.with_noun("address", "addresses")} left out, as {each.cause.reason}"
  })
}

fn promise_lines(promise: Promise, shows_all: Bool) -> List<Text> {
  // The mark is "kept" just if the promise held somewhere and was broken nowhere.
  claim result.size > 0
    and if promise.evidence.looks.any(look => look.finding is :violated(_, _)) {
      result[0] == "  broken    {promise.text}"
    } else if promise.evidence.witness is some(request) {
      result[0].starts_with("  kept      {promise.text}  ({request}; ")
    } else {
      result[0] == "  untested  {promise.text}"
    }

  // The first five violations, or all of them, each get a line with their request and their place.
  claim every at, each in promise.evidence.violations {
    not (shows_all or at < 5)
      or result.get(at + 1) == "{indent}{each.request}: {each.place} {each.problem}"
  }

  evidence = promise.evidence
  heading = "  {evidence.verdict().name.pad_end(10)}{promise.text}"
  details = match evidence.verdict() {
    :kept => return ["{heading}  ({support(evidence)})"]
    :broken => violation_lines(evidence, shows_all)
    :untested => evidence.gaps.map((gap, first) => {
      others = if first.count > 1 {
        " (and {(first.count - 1).with_commas()} more like it)"
      } else {
        ""
      }

      "{first.request}: {first.place} {gap.phrase}{others}"
    })
  }

  [heading] + details.map(line => indent + line)
}

fn support(evidence: Evidence) -> Text {
  witness = evidence.witness else panic("a kept promise has a witness")
  gaps = evidence.gaps.map((gap, first) => ", {first.count.with_commas()} {gap.label}")
  "{witness}; {evidence.held_count.with_commas()} checked{gaps.join("")}"
}

fn violation_lines(evidence: Evidence, shows_all: Bool) -> List<Text> {
  total = evidence.violations.size
  shown = evidence.violations.first_items(if shows_all { total } else { brief_violation_count })
  var lines = shown.map(each => "{each.request}: {each.place} {each.problem}")
  if shown.size < total {
    lines.push("and {(total - shown.size).with_commas()} more, which --all lists")
  }

  lines
}

fn summary(assessment: Assessment) -> Text {
  counts =
    evidence.Verdict.all.map(verdict => "{assessment.count(verdict).with_commas()} {verdict.name}")
  request_count = assessment.sections.sum(section => section.request_count)
  "{counts.join(", ")} ({request_count.with_noun("request", "requests")})"
}
