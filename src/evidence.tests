test "a promise that was only passed over is untested, and each gap is counted by itself" {
  var evidence = Evidence()
  evidence.record_all("GET /a", [:passed_over("$[0].x", :absent), :passed_over("$[1].x", :null)])
  evidence.record("GET /b", :passed_over("$[0].x", :null))

  expect evidence.verdict() == :untested
  expect evidence.gaps.get(:absent) == Sighting { request: "GET /a", place: "$[0].x", count: 1 }
  expect evidence.gaps.get(:null) == Sighting { request: "GET /a", place: "$[1].x", count: 2 }
}

test "a kept promise names the first request that exercised it" {
  var evidence = Evidence()
  evidence.record("GET /a", :passed_over("$.x", :absent))
  evidence.record("GET /b", :held)
  evidence.record("GET /c", :held)

  expect evidence.verdict() == :kept and evidence.witness == "GET /b" and evidence.held_count == 2
}

test "good answers don't make up for a violation" {
  var evidence = Evidence()
  evidence.record_all("GET /a", [:held, :violated("$[1].x", "is null"), :held])

  expect evidence.verdict() == :broken
  expect evidence.violations
    == [Violation { request: "GET /a", place: "$[1].x", problem: "is null" }]
}
