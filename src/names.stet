// Names, where there may not be room for them.
import extra/tui
import ./setup { Setup }

// Names such as "Boulder 1" and "Boulder 2" differ only at the end. So one that has to be shortened
// begins with its climb's number, which is kept however little room there is.
pub fn climb_name(setup: Setup, climb: Size, max_width: Size) -> Text {
  name = setup.climbs[climb]
  if tui.display_width(name) <= max_width { return name }
  if max_width > 2 { tui.truncate("{climb + 1} {name}", max_width) } else { "{climb + 1}" }
}
