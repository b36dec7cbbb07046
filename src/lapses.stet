// What goes away by itself, and how long after the key that last renewed it. These times run in a
// pause or a freeze too. controls.handle_timers sees to all of them.
pub table Lapse | time: Duration {
  question      | 10s  // about reopening, so that a later yes to something else can't answer it
  refusal       | 5s   // the reason why a skip was refused
  climber_list  | 30s  // so that the standings aren't left hidden
}
