// Says which alternative each entry of the order gives up.

import ./choices { Choices, number_of }
import ./terms/turns { are_concessions_of, cover_every_turn, gives_up }

// An entry of the order. It gives up the alternative at position `given_up` of a numbered choice.
pub data Concession { choice: Size, given_up: Size }

pub fn concessions_of(order: [Text], choices: Choices) -> List<Concession> {
  proved require every name in order { choices.has(name) }
  claim are_concessions_of(result, order, choices) and cover_every_turn(result, order, choices)

  var concessions = List<Concession>()
  for at, name in order {
    invariant every number, entry in choices.entry_list() {
      every position in 0..order[..at].count(turn => turn == entry.key) {
        gives_up(concessions, number, position)
      }
    }

    given_up = order[..at].count(turn => turn == name)
    concessions.push(Concession { choice: number_of(choices, name), given_up })
  }

  concessions
}
