// One request and its reply, and the two promises that come before any look inside the body.
import json { Tree }
import ./address { Arguments }
import ./contract { Route }
import ./evidence { Finding, Gap }
import ./reply { Reply }

pub data Exchange { address: Text, arguments: Arguments, reply: Reply }

pub fn Exchange.request(self) -> Text { "GET {@address}" }

pub fn Exchange.judge_status(self, route: Route) -> Finding {
  claim (result is :held) == (@reply.status is some(status) and status == route.status)
  claim (result is :violated(_, _)) == (@reply.status is some(status) and status != route.status)

  status = @reply.status else return :passed_over("the answer", :no_answer)
  if status == route.status { :held } else { :violated("the status", "is {status}") }
}

pub fn Exchange.judge_syntax(self, route: Route) -> Finding {
  claim (result is :held) == (@reply.status == route.status and @reply.body is :json(_))
  claim (result is :violated(_, _))
    == (@reply.status == route.status and @reply.body is :malformed(_, _))
  claim if result is :violated(place, problem) {
    @reply.body is :malformed(at, words) and at == place and words == problem
  }

  if @has_promised_status(route) and @reply.body is :malformed(place, problem) {
    return :violated(place, problem)
  }

  match @body(route) {
    :usable(_) => :held
    :unusable(gap) => :passed_over("the body", gap)
  }
}

pub type Usable = usable(read Tree) | unusable(Gap)

// An error's body isn't the one that the contract describes, so it's no evidence either way.
pub fn Exchange.body(self, route: Route) -> Usable {
  from self
  claim (result is :usable(_))
    == (@reply.status is some(status) and status == route.status and @reply.body is :json(_))
  claim if result is :usable(tree) { @reply.body is :json(sent) and identical(tree, sent) }

  if @reply.status is none { return :unusable(:no_answer) }
  if not @has_promised_status(route) { return :unusable(:wrong_status) }
  match @reply.body {
    :json(tree) => :usable(tree)
    :malformed(_, _) => :unusable(:not_json)
    :missing(_) => :unusable(:no_answer)
  }
}

// Says why, if a part of the answer that the route's promises are about couldn't be had.
pub fn Exchange.shortfall(self, route: Route) -> Text? {
  claim (result is not none)
    == (@reply.body is :missing(_)
      and (@reply.status is none or @reply.status == route.status and route.shape.size > 0))

  is_needed = @reply.status is none or (@has_promised_status(route) and not route.shape.is_empty())
  if is_needed and @reply.body is :missing(reason) { reason } else { none }
}

fn Exchange.has_promised_status(self, route: Route) -> Bool {
  @reply.status is some(status) and status == route.status
}
