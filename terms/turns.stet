// Says what it means for a list of concessions to stand for the order.

import ../choices { Choices }
import ../concessions { Concession }

// Each concession names the choice that its entry of the order does, and the alternative whose turn
// that is.
pub spec fn are_concessions_of(concessions: [Concession], order: [Text], choices: Choices) -> Bool {
  concessions.size == order.size and every at, concession in concessions {
    choices.position(order[at]) == concession.choice
      and concession.given_up == order[..at].count(turn => turn == order[at])
  }
}

// Each turn that the order gives a choice has a concession.
pub spec fn cover_every_turn(concessions: [Concession], order: [Text], choices: Choices) -> Bool {
  every number, entry in choices.entry_list() {
    every position in 0..order.count(turn => turn == entry.key) {
      gives_up(concessions, number, position)
    }
  }
}

pub spec fn gives_up(concessions: [Concession], number: Int, position: Int) -> Bool {
  any concession in concessions {
    concession.choice == number and concession.given_up == position
  }
}

pub spec fn makes(picks: [Size], concession: Concession) -> Bool {
  concession.choice < picks.size and picks[concession.choice] > concession.given_up
}
