// Limits each team's connections. One that listens is never closed, so a client that leaked them
// would otherwise leave no room for the clerks or the other teams.
import ./refusals { Refusal }

const max_seats_per_team = 100

pub shared port Seats = Seating { occupy, release }

// A team's session holds this for as long as it lasts, however it ends.
pub unique type Seat { team: Text, number: Int } cleanup Seats.release(team, number)

pub type Seating { taken: Set<(Text, Int)> = Set() }

pub fn Seating.new() -> Seating { Seating {} }

fn Seating.occupy(edit self, team: Str) -> Seat? {
  for number in 0..max_seats_per_team {
    if @taken.add((team, number)) { return Seat { team, number } }
  }

  none
}

fn Seating.release(edit self, team: Str, number: Int) { @taken.swap_remove((team, number)) }

pub fn take_seat(team: Str) -> Seat {
  Seats.occupy(team) else fail Refusal {
    code: :over_quota,
    message: "a team can have {max_seats_per_team} connections at most",
  }
}
