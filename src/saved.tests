import ./samples { round_json }
import ./schedule { Attendance }

type Step =
  | wait_seconds(u8)
  | wait_ms(u8)
  | suspend(Bool)
  | reopen(Bool)
  | set_attendance(u8, Attendance)
  | skip

test "a restored round is the round that was saved" (steps: List<Step>) {
  sample = Setup { ..setup.parse(round_json), changeover_seconds: each(0, 10) }
  var round = Round.new(sample)
  for step in steps {
    match step {
      :wait_seconds(seconds) => round.advance(Int(seconds) * 1000)
      :wait_ms(ms) => round.advance(ms)
      :suspend(is_second) => round.suspend(Int(is_second))
      :reopen(is_second) => round.reopen(Int(is_second))
      :set_attendance(key, attendance) => if round.schedule.is_still_in(key % 3) {
        round.set_attendance(key % 3, attendance)
      }
      :skip => if round.can_skip() { round.skip() }
    }
  }

  text = json.encode(Saved.new(round, sample))
  expect json.decode_saved<Saved>(text).restore(sample) == round
}

test "a round that was saved before climbers could be away still opens" {
  sample = setup.parse(round_json)
  text = `{"plan":{"bibs":[11,12,13],"climbs":2,"turn_seconds":60,"changeover_seconds":10,`
    + `"rest_seconds":60},"elapsed_ms":100000,"changes":[`
    + `{"at_ms":30000,"climb":0,"is_suspended":true},`
    + `{"at_ms":30000,"climb":1,"is_suspended":true},`
    + `{"at_ms":40000,"climb":0,"is_suspended":false}]}`

  var round = Round.new(sample)
  round.advance(30_000)
  round.suspend(0)
  round.suspend(1)
  round.advance(10_000)
  round.reopen(0)
  round.advance(60_000)
  expect json.decode_saved<Saved>(text).restore(sample) == round
}

test "a round that was saved before rotations could be skipped still opens" {
  sample = setup.parse(round_json)
  text = `{"plan":{"bibs":[11,12,13],"climbs":2,"turn_seconds":60,"changeover_seconds":10,`
    + `"rest_seconds":60},"elapsed_ms":100000,"changes":[`
    + `{"stet_version":2,"at_ms":0,"event":{"mark":[0,"away"]}},`
    + `{"stet_version":2,"at_ms":0,"event":{"suspend":0}}]}`

  var round = Round.new(sample)
  round.set_attendance(0, :away)
  round.suspend(0)
  round.advance(100_000)
  expect json.decode_saved<Saved>(text).restore(sample) == round
}

test "a name can be corrected, but the plan can't be changed" {
  sample = setup.parse(round_json)
  saved = Saved.new(Round.new(sample), sample)
  expect saved.restore(setup.parse(round_json.replace("Ana", "Anna"))) == Round.new(sample)
  changed = round_json.replace(each("13", "60", "10"), "20")
  expect saved.restore(setup.parse(changed)) fails Mismatch.other_plan
}

test "climbs can take any names, except one that another climb had" {
  sample = setup.parse(round_json)
  before = Setup { ..sample, climbs: ["Slab", each("Roof", "Slab")] }
  (first, second) = (each("Slab", "Roof", "Arete"), each("Slab", "Roof", "Arete"))
  after = Setup { ..sample, climbs: [first, second] }
  saved = Saved.new(Round.new(before), before)
  if before.climbs[1] == "Roof" and first == "Roof" {
    expect saved.restore(after) fails MovedClimb { name: "Roof", was: 1 }
  } else if before.climbs[1] == "Roof" and second == "Slab" {
    expect saved.restore(after) fails MovedClimb { name: "Slab", was: 0 }
  } else {
    expect saved.restore(after) == Round.new(before)
  }
}

test "a history that can't have happened is refused" {
  sample = setup.parse(round_json)
  start = Saved.new(Round.new(sample), sample)
  damaged = each(
    Saved { ..start, elapsed_ms: 350_001 },
    Saved { ..start, changes: [Change { at_ms: 1, event: :suspend(0) }] },
    Saved { ..start, changes: [Change { at_ms: 0, event: :suspend(2) }] },
    Saved { ..start, changes: [Change { at_ms: 0, event: :reopen(2) }] },
    Saved { ..start, changes: [Change { at_ms: 0, event: :set_attendance(3, :away) }] },
    Saved { ..start, elapsed_ms: 70_000, changes: [Change { at_ms: 0, event: :skip }] },
    Saved { ..start, elapsed_ms: 420_000, changes: [Change { at_ms: 350_000, event: :skip }] },
    Saved {
      ..start,
      changes: [Attendance.withdrawn, Attendance.present].map(attendance => Change {
        at_ms: 0,
        event: :set_attendance(0, attendance),
      }),
    },
    Saved {
      ..start,
      elapsed_ms: 210_000,
      changes: [Change { at_ms: 210_000, event: :set_attendance(0, :away) }],
    },
  )
  expect damaged.restore(sample) fails Mismatch.impossible
}

test "each part of the plan is compared" {
  sample = setup.parse(round_json)
  changed = each(
    Setup { ..sample, entrants: sample.entrants.reversed() },
    Setup { ..sample, climbs: ["Slab"] },
    Setup { ..sample, turn_seconds: 61 },
    Setup { ..sample, changeover_seconds: 11 },
    Setup { ..sample, rest_seconds: 59 },
  )
  expect Saved.new(Round.new(sample), sample).restore(changed) fails Mismatch.other_plan
}
