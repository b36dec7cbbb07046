import ./samples { round_json }

type Step = wait_seconds(u8) | wait_ms(u8) | suspend(Bool) | reopen(Bool)

test "a restored round is the round that was saved" (steps: List<Step>) {
  sample = Setup { ..setup.parse(round_json), changeover_seconds: each(0, 10) }
  var round = Round.new(sample)
  for step in steps {
    match step {
      :wait_seconds(seconds) => round.advance(Int(seconds) * 1000)
      :wait_ms(ms) => round.advance(ms)
      :suspend(is_second) => round.suspend(Int(is_second))
      :reopen(is_second) => round.reopen(Int(is_second))
    }
  }

  text = json.encode(Saved.new(round, sample))
  expect json.decode_saved<Saved>(text).restore(sample) == round
}

test "a name can be corrected, but the plan can't be changed" {
  sample = setup.parse(round_json)
  saved = Saved.new(Round.new(sample), sample)
  expect saved.restore(setup.parse(round_json.replace("Ana", "Anna"))) == Round.new(sample)
  changed = round_json.replace(each("13", "60", "10"), "20")
  expect saved.restore(setup.parse(changed)) fails Mismatch.other_plan
}

test "a history that can't have happened is refused" {
  sample = setup.parse(round_json)
  start = Saved.new(Round.new(sample), sample)
  damaged = each(
    Saved { ..start, elapsed_ms: 350_001 },
    Saved { ..start, changes: [Change { at_ms: 1, climb: 0, is_suspended: true }] },
    Saved { ..start, changes: [Change { at_ms: 0, climb: 2, is_suspended: true }] },
  )
  expect damaged.restore(sample) fails Mismatch.impossible
}

test "each part of the plan is compared" {
  sample = setup.parse(round_json)
  changed = each(
    Setup { ..sample, entrants: sample.entrants.reversed() },
    Setup { ..sample, climbs: ["Slab"] },
    Setup { ..sample, turn_seconds: 61 },
    Setup { ..sample, changeover_seconds: 11 },
    Setup { ..sample, rest_seconds: 59 },
  )
  expect Saved.new(Round.new(sample), sample).restore(changed) fails Mismatch.other_plan
}
