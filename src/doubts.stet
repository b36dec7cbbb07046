// Cards whose marks are ahead of the schedule, as when a judge mistypes a bib or writes a line
// twice. The lines have no times, so a doubt ends as soon as enough turns have begun.
import ./card { Card, covers_everyone }
import ./schedule { Schedule }

pub type Reason = before_turn | too_many_dones

pub data Doubt { climber: Size, climb: Size, reason: Reason }

// Returns the doubtful cards, by starting order and then climb.
pub fn find(judged: [List<Card>], schedule: Schedule) -> List<Doubt> {
  proved require covers_everyone(judged, schedule)

  claim lists_doubts(result, judged, schedule)

  begun = schedule.count_turns_begun()
  var doubts = List<Doubt>()
  for climber, own in judged {
    for climb, card in own {
      invariant lists_doubts_before(climber, climb, doubts, judged, schedule)

      if begun[climber][climb] == 0 and not card.is_blank() {
        doubts.push(Doubt { climber, climb, reason: :before_turn })
      } else if card.dones > begun[climber][climb] {
        doubts.push(Doubt { climber, climb, reason: :too_many_dones })
      }
    }
  }

  doubts
}

// Whether the list has just the doubtful cards, in order, each with its reason.
pub spec fn lists_doubts(doubts: [Doubt], judged: [List<Card>], schedule: Schedule) -> Bool {
  lists_doubts_before(judged.size, 0, doubts, judged, schedule)
}

// The same, up to but not including this climber's card for this climb.
spec fn lists_doubts_before(
  climber: Int,
  climb: Int,
  doubts: [Doubt],
  judged: [List<Card>],
  schedule: Schedule,
) -> Bool {
  are_all_listed = every who, own in judged {
    every which, card in own {
      if (who, which) < (climber, climb)
          and reason_to_doubt(card, schedule.turns_begun(who, which)) is not none {
        doubts.any(listed => listed.climber == who and listed.climb == which)
      }
    }
  }

  are_all_right = every listed in doubts {
    (listed.climber, listed.climb) < (climber, climb) and is_founded(listed, judged, schedule)
  }

  are_in_order = every i, a in doubts {
    every j, b in doubts {
      if i < j { (a.climber, a.climb) < (b.climber, b.climb) }
    }
  }

  are_all_listed and are_all_right and are_in_order
}

spec fn is_founded(doubt: Doubt, judged: [List<Card>], schedule: Schedule) -> Bool {
  own = judged.get(doubt.climber) else return false
  card = own.get(doubt.climb) else return false
  reason_to_doubt(card, schedule.turns_begun(doubt.climber, doubt.climb)) == doubt.reason
}

spec fn reason_to_doubt(card: Card, turns_begun: Int) -> Reason? {
  if turns_begun == 0 and card.attempts + card.dones > 0 { return :before_turn }
  if card.dones > turns_begun { :too_many_dones } else { none }
}
