import ./samples { round_json }

fn sample_round() -> Round { Round.new(setup.parse(round_json)) }

fn Round.phase(self) -> (Size, Bool, Int) {
  (@schedule.rotation, @schedule.is_climbing, @remaining_ms())
}

test "changeovers and turns alternate, to the millisecond" {
  var round = sample_round()
  round.advance(9_999)
  expect round.phase() == (0, false, 1)
  round.advance(1)
  expect round.phase() == (0, true, 60_000)
  round.advance(60_000)
  expect round.phase() == (1, false, 10_000)
}

test "with no changeover, one turn follows another" {
  var round = Round.new(Setup { ..setup.parse(round_json), changeover_seconds: 0 })
  round.advance(60_000)
  expect round.phase() == (1, true, 60_000)
}

test "the clock stops when the last turn ends" {
  var round = sample_round()
  round.advance(1_000_000)
  expect round.schedule.is_finished() and round.elapsed_ms == 5 * 70_000
}

test "a suspension has the same effect however finely time is sliced" (slices: List<u16>) {
  var sliced = sample_round()
  sliced.advance(15_000)
  sliced.suspend(0)
  var whole = copy sliced
  for ms in slices { sliced.advance(ms) }
  whole.advance(slices.sum(ms => Int(ms)))
  expect sliced == whole
}

test "a skip does what the time would have done, from the changeover or the turn" {
  var skipped = sample_round()
  skipped.suspend(0)
  skipped.advance(each(0, 5_000, 10_000, 69_999))
  var waited = copy skipped
  skipped.skip()
  waited.advance(70_000 - waited.elapsed_ms)
  expect skipped.phase() == (1, false, 10_000) and skipped.schedule == waited.schedule
}

test "a rotation isn't empty while someone is called or climbing, even if they've withdrawn" {
  var round = sample_round()
  expect round.skip_refusal() == :called(0, 0)
  round.advance(10_000)
  round.mark(0, :withdrawn)
  expect round.skip_refusal() == :climbing(0, 0)
  round.advance(200_000)
  expect round.skip_refusal() == :called(1, 1)
}

test "with no changeover, a skip doesn't begin the next turn before the clock runs" {
  var round = Round.new(Setup { ..setup.parse(round_json), changeover_seconds: 0 })
  round.mark(0, :away)
  round.skip()
  expect round.phase() == (1, false, 0)
  round.advance(1)
  expect round.phase() == (1, true, 59_999)
}
