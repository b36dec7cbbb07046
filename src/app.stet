// The round with its results, and what the operator can do to it. This module knows nothing about
// the screen or the files. Each `now` is how long the program has been running.
import ./board { Board }
import ./board_card { BoardCard }
import ./card { covers_everyone }
import ./judges { Results }
import ./lapses { Lapse }
import ./round { Refusal, Round }
import ./schedule { Attendance }
import ./setup { Setup }
import ./standings { Standing, place_in }

// Ticks come many times a second. A longer gap than this means that the screen was frozen, as by a
// disk that hangs, and nobody was being called. So the rest of that gap counts as a pause.
const max_tick_ms = 2000

pub type Question = reopen(climb: Size, asked_at: Duration) | withdraw(climber: Size)

pub type SkipOutcome = skipped | refused(Refusal) | round_over

// What can put the board out of date.
type Update =
  | results(Results)
  | advance(ms: Size)
  | skip
  | suspend(climb: Size)
  | set_attendance(climber: Size, attendance: Attendance)

pub type App {
  pub readonly setup: Setup,
  pub readonly round: Round,
  pub readonly results: Results,            // as the judges' file last read
  pub readonly read_problem: Text? = none,  // why it can't be read now
  pub readonly board: Board,
  pub save_problem: Text? = none,
  pub readonly question: Question? = none,  // what the operator is being asked
  pub readonly chosen: Size? = none,  // who is chosen in the list of climbers, while that's open
  ticked_at: Duration? = none,  // when the clock last moved, or none while it's paused
}
  // The board is never stale, though `apply` doesn't always make a new one.
  claim @board.is_for(@results.cards, @round.schedule, @setup.order)
  // The rests that the round keeps are the ones that the gym asked for.
  claim @round.follows(@setup)
  // The clock never goes back. Only a skip jumps over time that the climbers had no chance to see.
  claim every method { @round.elapsed_ms >= old @round.elapsed_ms }
  claim every method except [apply, skip] { @round.elapsed_ms - old @round.elapsed_ms <= 2000 }
  // Only the judges' file changes a result, or clears the problem with reading it.
  claim every method except [apply, read_judges] {
    @results == old @results and (old @read_problem is none or @read_problem is not none)
  }
  // A turn that has begun stays begun, so marks that were right when they were due never become
  // doubtful, however late they're written.
  claim every method { @round.schedule.keeps_turns_begun(old @round.schedule) }
  // Only a climb's key can suspend it.
  claim every method except [apply, press_climb_key] {
    every climb: Size {
      if @round.schedule.suspended.has(climb) { (old @round.schedule.suspended).has(climb) }
    }
  }
  // Only a climb's key can put the question about reopening it, or give that more time.
  claim every method except [press_climb_key] {
    if @question is some(:reopen(_, _)) { @question == old @question }
  }
  // The question about withdrawing is always about the climber who's chosen in the open list.
  claim if @question is some(:withdraw(climber)) { @chosen == climber }
  // Only the operator's answer can reopen a climb.
  claim every method except [answer] {
    every climb: Size {
      if (old @round.schedule.suspended).has(climb) { @round.schedule.suspended.has(climb) }
    }
  }
  // Only these change attendance, and only `ask_to_withdraw` puts the question about withdrawing.
  claim every method except [apply, set_attendance, toggle_away, answer] {
    @round.schedule.attendance == old @round.schedule.attendance
  }
  claim every method except [ask_to_withdraw] {
    if @question is some(:withdraw(_)) { @question == old @question }
  }
  // A withdrawal is final.
  claim every method {
    every climber, attendance in old @round.schedule.attendance {
      if attendance is :withdrawn { @round.schedule.attendance[climber] is :withdrawn }
    }
  }

// The clock starts paused.
pub fn App.new(take setup: Setup, take round: Round) -> App {
  proved require round.follows(setup)

  claim not result.is_running()

  results = judges.parse("", setup)
  App { board: Board.new(results.cards, round.schedule, setup.order), round, results, setup }
}

// Ranking is too slow to repeat for every frame, so this only makes a new board if it has to. The
// claims on App that leave this method out still hold of each one that calls it.
fn App.apply(edit self, take update: Update) {
  proved require match update {
    :results(results) => covers_everyone(results.cards, @round.schedule)
    :skip => @round.can_skip()
    :set_attendance(climber, _) => @round.schedule.is_still_in(climber)
    :advance(_) | :suspend(_) => true
  }

  spec before = @round.schedule
  match take update {
    :results(results) => @results = results
    :skip => @round.skip()
    :set_attendance(climber, attendance) => @round.set_attendance(climber, attendance)
    :advance(ms) => {
      phase = (@round.schedule.rotation, @round.schedule.is_climbing)
      @round.advance(ms)
      if (@round.schedule.rotation, @round.schedule.is_climbing) == phase { return }
    }
    :suspend(climb) => {
      @round.suspend(climb)

      // A card can only close if its climber gets no new turn, because they've withdrawn.
      if not @round.schedule.attendance.has(:withdrawn) {
        // This keeps the proof's search short.
        proof board.outlasts_rescheduling(
          @board, @results.cards, before, @round.schedule, @setup.order,
        )
        return
      }
    }
  }

  @board = Board.new(@results.cards, @round.schedule, @setup.order)
}

// Takes the whole of the judges' file each time, so that they can correct any line.
pub fn App.read_judges(edit self, source: [u8]) {
  claim @results == judges.parse(source, @setup) and @read_problem is none
  claim identical(@round, old @round) and @ticked_at == old @ticked_at

  @read_problem = none
  results = judges.parse(source, @setup)
  if results != @results { @apply(:results(results)) }
}

// The last results stay on the screen.
pub fn App.lose_judges(edit self, problem: Str) {
  claim @read_problem is not none
  claim identical(self, App { ..old self, read_problem: @read_problem })

  @read_problem = problem
}

// What couldn't be read, or is doubtful, may change any place, so none is called secure until
// that's cleared up. Nor is last place, for someone who's alone there and can still climb out of
// it.
pub fn App.calls_secure(self, climber: Size) -> Bool {
  claim if result { @board.standings[climber].is_secure() }
  claim if result { @read_problem is none and @results.bad_lines.is_empty() }
  claim if result { board.can_have_happened(@results.cards, @round.schedule) }

  // It holds back nothing else.
  claim if @has_sound_results() and @board.standings[climber] is Standing { place, best, worst } {
    result == (worst == place and (place < @setup.entrants.size or best == place))
  }

  if @read_problem is not none or not @results.bad_lines.is_empty() { return false }
  if not @board.doubts.is_empty() { return false }
  standing = @board.standings[climber]
  standing.is_secure()
    and (standing.place < @setup.entrants.size or standing.best == standing.place)
}

spec fn App.has_sound_results(self) -> Bool {
  @read_problem is none
    and @results.bad_lines.is_empty()
    and board.can_have_happened(@results.cards, @round.schedule)
}

// Whatever the judges still have to write, nobody ends outside the range on the display, or below a
// place that it calls secure.
pub proof fn promises_are_kept(app: App, ending: [List<BoardCard>], climber: Size) {
  require board.can_end_as(app.results.cards, ending, app.round.schedule)
  require climber < app.results.cards.size

  spec shown = app.board.standings[climber]
  spec final_place = place_in(ending, app.setup.order, climber)
  claim shown.best <= final_place <= shown.worst
  claim if app.calls_secure(climber) { final_place <= shown.place }

  board.late_marks_keep_the_bounds(
    app.board, app.results.cards, ending, app.round.schedule, app.setup.order, climber,
  )
}

// Unless it's last, a place is called secure exactly when it survives every rival finishing
// perfectly. When every card is closed, so is last place.
pub proof fn safe_places_are_called_secure(app: App, climber: Size) {
  require app.has_sound_results(), climber < app.board.cards.size

  spec place = app.board.standings[climber].place
  spec ending = standings.with_perfect_finishes(app.board.cards, who => who != climber)
  claim if place < app.setup.entrants.size {
    app.calls_secure(climber) == (place_in(ending, app.setup.order, climber) == place)
  }

  claim if app.board.cards.all(own => own.all(card => card.is_closed())) {
    app.calls_secure(climber)
  }

  standings.bounds_are_reached(app.board.standings, app.board.cards, app.setup.order, climber)
  standings.closed_cards_settle_places(
    app.board.standings, app.board.cards, app.setup.order, climber,
  )
}

pub fn App.is_running(self) -> Bool { @ticked_at is not none }

// The round's clock keeps pace with `now` until the round is over, and stands still in a pause or a
// freeze. Any climb that was suspended or reopened was changed at the new time, and not at the last
// tick's.
spec fn App.has_caught_up(self, before: App, now: Duration) -> Bool {
  due_ms = before.due_ms(now)
  (@round.elapsed_ms == due_ms or (@round.elapsed_ms < due_ms and @round.schedule.is_finished()))
    and every at, change in @round.changes {
      at < before.round.changes.size or change.at_ms == @round.elapsed_ms
    }
}

spec fn App.due_ms(self, now: Duration) -> Int {
  passed_ms = if @ticked_at is some(then) { now.ms() - then.ms() } else { 0 }
  @round.elapsed_ms + min(passed_ms, 2000)
}

// The question that's still open at this time.
spec fn App.question_at(self, now: Duration) -> Question? {
  if @question is some(:reopen(_, asked_at)) and now - asked_at >= 10s { none } else { @question }
}

// Brings the round and the question up to the present.
pub fn App.tick(edit self, now: Duration) {
  claim @has_caught_up(old self, now) and @question == (old self).question_at(now)
  claim @ticked_at == if (old self).is_running() { now } else { none }

  if @question is some(:reopen(_, asked_at)) and now - asked_at >= Lapse.question.time {
    @question = none
  }

  if @ticked_at is some(before) {
    @apply(:advance(min(now.ms() - before.ms(), max_tick_ms)))
    @ticked_at = now
  }
}

pub fn App.start_or_pause(edit self, now: Duration) {
  claim @has_caught_up(old self, now)
  claim @ticked_at == if (old self).is_running() { none } else { now }

  @tick(now)
  @ticked_at = if @is_running() { none } else { now }
}

// Skips what's left of an empty rotation, or else says why not. A stopped clock stays
// stopped.
pub fn App.skip(edit self, now: Duration) -> SkipOutcome {
  claim @ticked_at == if (old self).is_running() { now } else { none }
  claim @question == (old self).question_at(now) and @chosen == old @chosen

  // It either skips one rotation, or only keeps time.
  claim if @round.changes == old @round.changes {
    @has_caught_up(old self, now)
      and if result is :refused(refusal) {
        refusal == @round.skip_refusal()
      } else {
        result is :round_over and @round.schedule.is_finished()
      }
  } else {
    period_ms = 1000 * (@setup.changeover_seconds + @setup.turn_seconds)
    @round.elapsed_ms == @round.schedule.rotation * period_ms
      and 0 <= @round.elapsed_ms - (old self).due_ms(now) <= period_ms
      and result is :skipped
  }

  @tick(now)
  if @round.schedule.is_finished() { return :round_over }
  if @round.skip_refusal() is some(refusal) { return :refused(refusal) }

  @apply(:skip)
  :skipped
}

// A climb's key suspends it at once. Reopening takes a confirmation, so that a key that's pressed
// twice or held down can't send someone up a broken climb.
pub fn App.press_climb_key(edit self, climb: Size, now: Duration) {
  claim every other: Size {
    @round.schedule.suspended.has(other)
      == (other == climb or (old @round.schedule.suspended).has(other))
  }

  claim @question
    == if (old @round.schedule.suspended).has(climb) { Question.reopen(climb, now) } else { none }
  claim @has_caught_up(old self, now) and @is_running() == (old self).is_running()

  @tick(now)
  if @round.schedule.suspended.has(climb) {
    @question = :reopen(climb, now)
    return
  }

  @question = none
  @apply(:suspend(climb))
}

pub fn App.answer(edit self, is_confirmed: Bool, now: Duration) {
  claim @has_caught_up(old self, now) and @is_running() == (old self).is_running()
  claim @question is none
  claim every climb: Size {
    is_reopened = is_confirmed
      and old @question is some(:reopen(asked, asked_at))
      and asked == climb
      and now - asked_at < 10s
    @round.schedule.suspended.has(climb)
      == ((old @round.schedule.suspended).has(climb) and not is_reopened)
  }

  claim if is_confirmed and old @question is some(:withdraw(climber)) {
    @has_set_attendance(old self, climber, :withdrawn)
  } else {
    @round.schedule.attendance == old @round.schedule.attendance
  }

  @tick(now)
  if @question.take() is some(question) and is_confirmed {
    match question {
      :reopen(climb, _) => @round.reopen(climb)
      :withdraw(climber) => @set_attendance(climber, :withdrawn)
    }
  }
}

pub fn App.open_climber_list(edit self) { @choose(0) }

pub fn App.close_climber_list(edit self) { @choose(none) }

// The choice stops at each end of the list.
pub fn App.move_choice(edit self, by: Int) {
  if @chosen is some(climber) { @choose((climber + by).clamp(0, @setup.entrants.size - 1)) }
}

fn App.choose(edit self, climber: Size?) {
  @drop_withdrawal()
  @chosen = climber
}

// Withdrawing is final, so it takes a confirmation. A question about reopening is dropped even if
// there's nothing to ask, so that the yes that follows can't reopen a broken climb.
pub fn App.ask_to_withdraw(edit self) {
  claim @question is not some(:reopen(_, _))

  @question = none
  if @chosen is some(climber) and @round.schedule.is_still_in(climber) {
    @question = :withdraw(climber)
  }
}

pub fn App.drop_withdrawal(edit self) {
  if @question is some(:withdraw(_)) { @question = none }
}

pub fn App.toggle_away(edit self, now: Duration) {
  claim @has_caught_up(old self, now) and @is_running() == (old self).is_running()
  claim if old @chosen is some(climber) {
    was_away = (old @round.schedule.attendance).get(climber) == Attendance.away
    @has_set_attendance(old self, climber, if was_away { :present } else { :away })
  } else {
    @round.schedule.attendance == old @round.schedule.attendance
  }

  @tick(now)
  climber = @chosen else return
  @set_attendance(
    climber,
    if @round.schedule.attendance[climber] is :away { :present } else { :away },
  )
}

// Nobody else's attendance changes, and this climber's is set, unless they've finished or
// withdrawn.
spec fn App.has_set_attendance(self, before: App, climber: Size, attendance: Attendance) -> Bool {
  @round.schedule.attendance.size == before.round.schedule.attendance.size
    and every who, was in before.round.schedule.attendance {
      current = @round.schedule.attendance[who]
      (who == climber and current == attendance)
        or (current == was and (who != climber or not @round.schedule.is_still_in(who)))
    }
}

fn App.set_attendance(edit self, climber: Size, attendance: Attendance) {
  claim @has_set_attendance(old self, climber, attendance)
  claim if not (old @round.schedule).is_still_in(climber) { identical(self, old self) }

  // It moves nobody else's turn, widens no range and takes away no secure place.
  claim every i, turn in old @round.schedule.turns {
    turn.climber == climber or @round.schedule.turns[i] == turn
  }

  claim standings.is_narrower(@board.standings, old @board.standings)
  claim every who in 0..@setup.entrants.size {
    if (old self).calls_secure(who) { @calls_secure(who) }
  }

  spec before = self
  if @round.schedule.is_still_in(climber) { @apply(:set_attendance(climber, attendance)) }

  proof board.ranges_only_narrow(
    before.board, @board, @results.cards, before.round.schedule, @round.schedule, @setup.order,
  )
}
