// A finished round, with nothing hidden any more, and who won what in it.
import ./chest { Chest }
import ./island { Island }
import ./round { Seat }
import ./square { Square }

pub const max_teams = 6
pub const chest_doubloons = 60  // Any number of teams up to `max_teams` can share this exactly.

pub data Dig { seat: Seat, square: Square }

pub data Outcome {
  teams: List<Text>,
  old_map: Island,
  later_map: Island,
  chests: Map<Text, Chest>,  // by the team that buried each
  digs: List<Dig>,
}

// Buriers know where their own chests are, so their digs only count for other teams'.
pub fn may_find(seat: Seat, owner: Str) -> Bool { seat.role is :partner or seat.team != owner }

// The teams that dug up the chest of the team `owner`.
pub fn Outcome.finders(self, owner: Str) -> List<Text> {
  claim result.size <= @teams.size
  claim every team: Text {
    result.has(team) == (@teams.has(team) and @has_found(owner, team))
  }

  claim result.size == @teams.count(team => @has_found(owner, team))

  buried = @chests.get(owner) else return []
  @teams.filter(team => @digs.any(dig => {
    dig.seat.team == team and dig.square == buried.square and may_find(dig.seat, owner)
  }))
}

// What `team` gets from the chest of the team `owner`.
pub fn Outcome.share(self, owner: Str, team: Str) -> Int {
  require @teams.size <= max_teams

  claim result == @part_of(owner, team)

  // The finders get equal shares, which add up to the whole chest.
  claim if @finders(owner).has(team) {
    result * @finders(owner).size == chest_doubloons
  } else {
    result == 0
  }

  finders = @finders(owner)
  if finders.has(team) { chest_doubloons / finders.size } else { 0 }
}

pub fn Outcome.winnings(self, team: Str) -> Int {
  claim result == @earned_by(team)

  // No team is ever charged, or paid more than was buried.
  claim 0 <= result <= chest_doubloons * @chests.size

  @chests.keys().sum(owner => @share(owner, team))
}

// What the rules owe a team: an equal part of each chest that it found.
pub spec fn Outcome.earned_by(self, team: Str) -> Int {
  @chests.keys().sum(owner => @part_of(owner, team))
}

spec fn Outcome.part_of(self, owner: Str, team: Str) -> Int {
  finders = @teams.count(other => @has_found(owner, other))
  if @teams.has(team) and @has_found(owner, team) { chest_doubloons / finders } else { 0 }
}

spec fn Outcome.has_found(self, owner: Str, team: Str) -> Bool {
  any dig in @digs {
    dig.seat.team == team
      and @chests.get(owner)?.square == dig.square
      and dig.seat != Seat { team: owner, role: :burier }
  }
}
