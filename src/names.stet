// What the screen calls climbers and climbs. A name in a message is shortened, so that it can't
// push the rest of the message off the screen.
import extra/tui
import ./schedule { Schedule }
import ./setup { Setup }

pub fn climber_name(setup: Setup, climber: Size) -> Text {
  entrant = setup.entrants[climber]
  "{entrant.bib} {entrant.name}"
}

// This is empty for someone who's present and has a turn left.
pub fn climber_status(schedule: Schedule, climber: Size) -> Str {
  match schedule.attendance[climber] {
    :withdrawn => "withdrawn"
    _ if not schedule.is_still_in(climber) => "finished"
    :away => "away"
    :present => ""
  }
}

// Names such as "Boulder 1" and "Boulder 2" differ only at the end. So one that has to be shortened
// begins with its climb's number, which is kept however little room there is.
pub fn climb_name(setup: Setup, climb: Size, max_width: Size) -> Text {
  name = setup.climbs[climb]
  if tui.display_width(name) <= max_width { return name }
  if max_width > 2 { tui.truncate("{climb + 1} {name}", max_width) } else { "{climb + 1}" }
}

pub fn fit_climber(setup: Setup, before: Str, climber: Size, after: Str, width: Size) -> Text {
  name = tui.truncate(climber_name(setup, climber), room_beside([before, after], width))
  "{before}{name}{after}"
}

pub fn fit_climb(setup: Setup, before: Str, climb: Size, after: Str, width: Size) -> Text {
  "{before}{climb_name(setup, climb, room_beside([before, after], width))}{after}"
}

// The climb has half of the room, or more if the climber doesn't need the rest.
pub fn fit_climber_and_climb(
  setup: Setup,
  climber: Size,
  between: Str,
  climb: Size,
  after: Str,
  width: Size,
) -> Text {
  who = climber_name(setup, climber)
  room = room_beside([between, after], width)
  which = climb_name(setup, climb, max(room_beside([who], room), room / 2))
  "{tui.truncate(who, room_beside([which], room))}{between}{which}{after}"
}

fn room_beside(texts: [Str], width: Size) -> Size {
  max(width - texts.sum(text => Int(tui.display_width(text))), 0)
}
