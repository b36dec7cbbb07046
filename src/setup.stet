// What the gym decides before the round, as it's written in round.json.
import json { Json }
import ./score { Order }

// Each climb is suspended by its own digit key.
pub const max_climbs = 9

pub type Seconds = Int where 0 <= it <= 86_400
pub type TurnSeconds = Int where 1 <= it <= 86_400
pub type Name = Text where not it.is_blank(), "can't be blank"

pub data Entrant { bib: Size, name: Name }

// The entrants are listed in the order that they start.
pub type Entrants = List<Entrant>
  where not it.is_empty(), "needs at least one entrant",
    has_distinct_bibs(it), "has the same bib twice"

pub type Climbs = List<Name> where 1 <= it.size <= max_climbs, "needs 1 to 9 climbs"

pub data Setup {
  title: Name,
  climbs: Climbs,
  turn_seconds: TurnSeconds,
  changeover_seconds: Seconds,
  rest_seconds: Seconds,
  order: Order,
  entrants: Entrants,
}

pub Setup is Json

fn has_distinct_bibs(entrants: [Entrant]) -> Bool {
  Set.of(entrants.map(entrant => entrant.bib)).size == entrants.size
}

// A misspelled field is refused, so that it can't be silently ignored.
pub fn parse(source: [u8]) -> Setup { json.decode_strict<Setup>(source) }
