// What the judges have recorded of one climber on one climb.
import ./schedule { Schedule }

// `attempt` begins an attempt. `zone` (the midpoint hold) and `top` belong to the latest attempt.
// `done` says that the climber has stopped.
pub type Mark = attempt | zone | top | done

// `zone` and `top` are the attempts on which they were first reached.
pub type Card {
  pub readonly attempts: Size = 0,
  pub readonly zone: Size? = none,
  pub readonly top: Size? = none,
  pub readonly dones: Size = 0,             // how many times `done` has been written
  pub readonly ends_in_done: Bool = false,  // whether the last mark is `done`
}
  claim if @top is not none { @zone is not none }

pub type BadMark = no_attempt | already_topped

pub fn Card.new() -> Card { Card {} }

// Whether the marks have come to an end. The board still keeps a card with no top open, if it has
// more turns to be written up.
pub fn Card.is_concluded(self) -> Bool { @ends_in_done or @top is not none }

// Whether the judges have written nothing on it. A zone or a top takes an attempt.
pub fn Card.is_blank(self) -> Bool { @attempts == 0 and @dones == 0 }

// Whether there's a list for each climber, with a card for each climb.
pub spec fn covers_everyone<T>(cards: [List<T>], schedule: Schedule) -> Bool {
  cards.size == schedule.climbers and every own in cards { own.size == schedule.climbs }
}

// Whether the rest of the round could turn one card into the other: what has been reached is kept,
// and nothing new is reached on an attempt before the latest.
pub spec fn can_become(card: Card, later: Card) -> Bool {
  if not card.is_concluded() { return can_grow_into(card, later) }
  later.attempts >= card.attempts
    and later.is_concluded()
    and later.zone == card.zone
    and later.top == card.top
}

// The same, if the judges may write more even after a `done`.
pub spec fn can_grow_into(card: Card, later: Card) -> Bool {
  later.attempts >= card.attempts
    and can_reach(card.zone, later.zone, card.attempts)
    and can_reach(card.top, later.top, card.attempts)
}

pub spec fn has_same_holds(card: Card, later: Card) -> Bool {
  later.zone == card.zone and later.top == card.top
}

spec fn can_reach(reached: Size?, later: Size?, attempts: Int) -> Bool {
  if reached is not none { return later == reached }
  if later is some(attempt) { attempt >= 1 and attempt >= attempts } else { true }
}

pub proof fn many_marks_are_like_one(first: Card, second: Card, third: Card) {
  claim if can_become(first, second) and can_become(second, third) { can_become(first, third) }
  claim if can_grow_into(first, second) and can_grow_into(second, third) {
    can_grow_into(first, third)
  }
}

// Whether these marks can be added: a hold takes an attempt, and only `done` may follow a top.
pub spec fn Card.allows(self, marks: [Mark]) -> Bool {
  every i, mark in marks {
    is_topped = @top is not none or marks[..i].has(:top)
    has_begun = @attempts > 0 or marks[..i].has(:attempt)
    mark is :done or (not is_topped and (has_begun or mark is :attempt))
  }
}

// Whether `later` is this card with these marks added.
pub spec fn Card.gains(self, marks: [Mark], later: Card) -> Bool {
  later.attempts == @attempts + marks.count(mark => mark is :attempt)
    and later.dones == @dones + marks.count(mark => mark is :done)
    and later.ends_in_done
      == (if marks.last() is some(last) { last is :done } else { @ends_in_done })
    and later.zone == (@zone else attempt_reaching(:zone, marks, @attempts))
    and later.top == (@top else attempt_reaching(:top, marks, @attempts))
}

// The attempt on which these marks first reach a hold, counting those that were made before them.
spec fn attempt_reaching(hold: Mark, marks: [Mark], earlier_attempts: Int) -> Int? {
  at = marks.find_where(mark => mark == hold or mark is :top) else return none
  earlier_attempts + marks[..at].count(mark => mark is :attempt)
}

// It makes no difference how marks are divided among lines.
pub proof fn marks_add_up(first: Card, early: [Mark], second: Card, late: [Mark], third: Card) {
  require first.allows(early), first.gains(early, second)

  claim first.allows(early + late) == second.allows(late)
  claim if second.gains(late, third) { first.gains(early + late, third) }
}

pub proof fn more_marks_grow_a_card(marks: [Mark], card: Card, longer: [Mark], later: Card) {
  require marks.is_prefix_of(longer), Card.new().allows(longer)
  require Card.new().gains(marks, card), Card.new().gains(longer, later)

  claim can_grow_into(card, later)
}

// A mark may follow `done`, as when a climber gets a new turn.
pub fn Card.add(edit self, mark: Mark) {
  claim if not (old self).ends_in_done { can_become(old self, self) }
  claim can_grow_into(old self, self)
  claim if succeeds {
    @dones == old @dones + Int(mark is :done) and @ends_in_done == (mark is :done)
  }

  claim if fails { self == old self }
  claim succeeds == (old self).allows([mark])
  claim if succeeds { (old self).gains([mark], self) }

  if mark is not :done and @top is not none { fail BadMark.already_topped }
  if mark is :zone | :top and @attempts == 0 { fail BadMark.no_attempt }
  match mark {
    :attempt => @attempts += 1
    :zone => @zone = @zone else @attempts
    :top => (@zone, @top) = (@zone else @attempts, @attempts)
    :done => @dones += 1
  }

  @ends_in_done = mark is :done
}

// The card with a top, on its latest attempt if it has none yet, since that may still be under way.
// That's so even after a `done`, which may have been written late for a turn that was cut short.
pub fn Card.topped(self) -> Card {
  claim can_grow_into(self, result)

  if @top is not none { return self }
  attempt = max(@attempts, 1)
  Card { attempts: attempt, zone: @zone else attempt, top: attempt }
}
