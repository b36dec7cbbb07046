import ./samples { round_json }

// What happens in a turn. A hold that comes loose is mended at once, or a rotation later.
type Feat = no_attempt | fall | zone | fall_then_zone | top | fall_then_top
type Hold = sound | loose | loose_for_long
type Story = List<(Feat, Hold)> where it.size <= 10

table marks_for(feat: Feat) -> Str {
  :no_attempt     => ""
  :fall           => "attempt"
  :zone           => "attempt zone"
  :fall_then_zone => "attempt attempt zone"
  :top            => "attempt top"
  :fall_then_top  => "attempt zone attempt top"
}

// A mark that a judge will write, sooner or later. `card` is a climber and a climb.
data Note { card: (Size, Size), mark: Text }

// A moment of the round, with the marks that are due by then and the cards that have had their
// whole turn.
data Scene { app: App, notes: List<Note>, climbed: List<(Size, Size)> }

// A judge has nothing to add to a top.
fn Scene.note(edit self, card: (Size, Size), marks: Str) {
  for mark in marks.words() {
    if not @notes.has(Note { card, mark: "top" }) { @notes.push(Note { card, mark }) }
  }
}

// The display at this moment, if the judges have written just these marks.
fn Scene.judged(self, notes: [Note]) -> App {
  var app = copy @app
  lines = notes.map(note => "{11 + note.card.0} {note.card.1 + 1} {note.mark}")
  app.read_judges(lines.join("\n"))
  app
}

fn App.run_for(edit self, seconds: Size, edit now: Duration) {
  for _ in 0..seconds {
    now += 1s
    @tick(now)
  }
}

// Plays the round to its end, as a judge sees it from the mat: each turn that begins gets its marks
// and then a `done`. Returns the middle and the end of each rotation.
fn play(plan: Setup, story: Story) -> List<Scene> {
  var scene = Scene { app: App.new(plan, Round.new(plan)), notes: [], climbed: [] }
  var scenes = List<Scene>(), turns_begun = 0, now = 0s
  scene.app.start_or_pause(now)
  while not scene.app.round.schedule.is_finished() {
    scene.app.run_for(40, edit now)
    rotation = scene.app.round.schedule.rotation
    var on_wall = List<(Size, Size)>()
    for climb in 0..plan.climbs.size {
      var is_mended = true
      if scene.app.round.schedule.climber_on(climb, rotation) is some(who) {
        (feat, hold) = story.get(turns_begun) else (:fall, :sound)
        turns_begun += 1
        scene.note((who, climb), marks_for(feat))
        if hold is :sound {
          on_wall.push((who, climb))
        } else {
          scene.app.press_climb_key(climb, now)
          scene.note((who, climb), "done")
          is_mended = hold is :loose
        }
      }

      if is_mended and scene.app.round.schedule.suspended.has(climb) {
        scene.app.press_climb_key(climb, now)
        scene.app.answer(is_confirmed: true, now)
      }
    }

    scenes.push(scene)
    scene.app.run_for(30, edit now)
    for card in on_wall { scene.note(card, "done") }
    scene.climbed.append(on_wall)
    scenes.push(scene)
  }

  scenes
}

type OneOrTwo = Int where 1 <= it <= 2

// One card at a time falls behind, from each of its marks in turn. The others are up to date, since
// that's when the ranges are narrowest.
test "however late a turn is written up, nobody ends outside a range or below a secure place" (
  climbs: OneOrTwo,
  rivals: OneOrTwo,
  story: Story,
) {
  sample = setup.parse(round_json)
  plan = Setup {
    ..sample,
    climbs: copy sample.climbs[..climbs],
    entrants: copy sample.entrants[..=rivals],
  }

  scenes = play(plan, story)
  last = scenes.last() else panic("a round has a turn")
  ending = last.judged(last.notes).board.standings
  expect ending.all(standing => standing.best == standing.worst)

  for scene in scenes {
    on_time = scene.judged(scene.notes).board
    expect on_time.waiting_list.is_empty() and on_time.doubts.is_empty()
    for at, late in scene.notes {
      app = scene.judged(
        scene.notes[..at] + scene.notes[at..].filter(note => note.card != late.card)
      )
      expect app.board.doubts.is_empty()
      for climber, shown in app.board.standings {
        expect shown.best <= ending[climber].place <= shown.worst
        if app.calls_secure(climber) { expect ending[climber].place <= shown.place }
      }

      waiting = app.board.waiting_list.map(card => (card.climber, card.climb))
      expect waiting == scene.climbed.filter(card => card == late.card)
    }
  }
}
