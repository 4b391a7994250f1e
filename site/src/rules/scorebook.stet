// What is saved between visits, and shared by all of a browser's tabs.
import json { Json }

import ./deal { Ticket }
import ./shot { Shot }

// The seed decides every round, and `shots` has one entry for each round that has been played.
pub type Scorebook { pub readonly seed: Int, pub readonly shots: List<Shot> }
pub Scorebook is Json

pub fn Scorebook.new(seed: Int) -> Scorebook {
  claim result.seed == seed and result.shots.is_empty()

  Scorebook { seed, shots: [] }
}

pub fn Scorebook.next_ticket(self) -> Ticket { Ticket { seed: @seed, number: @shots.size } }

// Returns false unless this is the round that comes next. Another tab may have played it already.
pub fn Scorebook.record(edit self, ticket: Ticket, shot: Shot) -> Bool {
  claim result == (ticket.seed == old @seed and ticket.number == old @shots.size)
  claim if result {
    @shots == old @shots + [shot] and @seed == old @seed
  } else {
    identical(self, old self)
  }

  if ticket != @next_ticket() { return false }
  @shots.push(shot)
  true
}

fn accepts_both(book: Scorebook, ticket: Ticket, first: Shot, second: Shot) -> Bool {
  var changed = book
  took_first = changed.record(ticket, first)
  took_second = changed.record(ticket, second)
  took_first and took_second
}

pub proof fn no_round_is_scored_twice(book: Scorebook, ticket: Ticket, first: Shot, second: Shot) {
  claim if accepts_both(book, ticket, first, second) returns took_both { not took_both }
}
