// A card as the board counts it. Its marks alone can't say whether it's closed, since that depends
// on the schedule too.
import ./card { Card, can_grow_into, has_same_holds }

pub type CardStatus =
  | open        // It can still gain a score.
  | written_up  // The judges have closed it, with a top or with every `done` that it needs.
  | unused      // It's blank, and its climber withdrew before they had a turn on the climb.

pub data BoardCard { marks: Card, status: CardStatus }

// Whether the card's score is final.
pub fn BoardCard.is_closed(self) -> Bool { @status is not :open }

// Whether the rest of the round could turn one card into the other.
pub spec fn BoardCard.can_finish_as(self, later: BoardCard) -> Bool {
  has_same_holds(@marks, later.marks) or (not @is_closed() and can_grow_into(@marks, later.marks))
}

pub fn BoardCard.finished_perfectly(self) -> BoardCard {
  claim if @is_closed() { result == self } else { can_grow_into(@marks, result.marks) }

  if @is_closed() { self } else { BoardCard { marks: @marks.topped(), status: :written_up } }
}
