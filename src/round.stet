// One round, from the surfacing to the last dig. Its secrets are private fields, so the rest of the
// server can only learn them through the methods here, which ask who wants to know.
import ./chest { Chest, singles_out }
import ./island { Island }
import ./outcome { Dig, Outcome }
import ./phrase { Phrase }
import ./square { Square }

pub const max_note_lines = 4
pub const digs_each = 2

pub type Role = burier | partner
pub data Seat { team: Text, role: Role }

// The team's other seat.
pub fn Seat.mate(self) -> Seat {
  Seat { team: @team, role: if @role is :burier { :partner } else { :burier } }
}

pub type Stage = burying | digging | over

pub type Refusal = not_burying | note_full | no_such_line | not_digging | already_dug

pub type Round {
  pub readonly teams: List<Text>,
  pub readonly stage: Stage = :burying,
  old_map: Island,
  later_map: Island,
  drafts: Map<Text, List<Phrase>> = Map(),
  chests: Map<Text, Chest> = Map(),
  digs: List<Dig> = [],
  passed: Set<Seat> = Set(),  // who has given up the rest of this stage
}
  // No team is counted twice when a chest is shared.
  claim every team in @teams { @teams.count(other => other == team) == 1 }

  // An onlooker, whose team isn't in the round, has no chest, no dig and nothing to give up.
  claim every team, _ in @chests { @teams.has(team) }
  claim every dig in @digs { @teams.has(dig.seat.team) }
  claim every seat in @passed { @teams.has(seat.team) }

  // Nobody gets extra digs.
  claim every dig in @digs { @digs.count(other => other.seat == dig.seat) <= digs_each }

  // Each note picked out its chest's square, and no other, on the day that it was written.
  claim every _, buried in @chests { singles_out(buried.note, @old_map, buried.square) }

  claim every method { @continues(old self) }

  // Nobody loses a dig or their turn to bury, except by using it or giving it up.
  claim every method except [dig] { @digs == old @digs }
  claim every method except [pass, stop_digging] {
    every seat in @passed { (old @passed).has(seat) }
  }

// Chests never move, no dig is taken back, and neither the notes nor the maps ever change.
pub spec fn Round.continues(self, earlier: Round) -> Bool {
  @teams == earlier.teams
    and identical(@old_map, earlier.old_map)
    and identical(@later_map, earlier.later_map)
    and (every team, buried in earlier.chests { @chests.get(team) == buried })
    and @digs.size >= earlier.digs.size
    and @digs[..earlier.digs.size] == earlier.digs
}

pub fn Round.new(teams: [Text], old_map: Island, later_map: Island) -> Round {
  proved require every team in teams { teams.count(other => other == team) == 1 }
  claim result.teams == teams and result.stage is :burying and result.chests.is_empty()
  claim result.digs.is_empty() and result.passed.is_empty()
  claim identical(result.old_map, old_map) and identical(result.later_map, later_map)

  Round { teams, old_map, later_map }
}

pub fn Round.sink(edit self) {
  require @stage is :burying

  // A burier who passed still digs.
  claim @stage is :digging and @passed.is_empty()

  @stage = :digging
  @passed.clear()
}

// Ends the digging, and gives up the round's secrets.
pub fn Round.finish(edit self) -> Outcome {
  require @stage is :digging
  claim @stage is :over and (old self).ends_as(result)

  @stage = :over
  Outcome { teams: @teams, old_map: @old_map, later_map: @later_map, chests: @chests, digs: @digs }
}

pub spec fn Round.ends_as(self, finished: Outcome) -> Bool {
  finished.teams == @teams
    and identical(finished.old_map, @old_map)
    and identical(finished.later_map, @later_map)
    and identical(finished.chests, @chests)
    and finished.digs == @digs
}

pub fn Round.is_waiting_for(self, seat: Seat) -> Bool { @may_bury(seat) or @digs_left(seat) > 0 }

// Burying

// An onlooker's seat has a role too, but that's for a later round.
fn Round.is_burier(self, seat: Seat) -> Bool { seat.role is :burier and @teams.has(seat.team) }

fn Round.may_bury(self, seat: Seat) -> Bool {
  @stage is :burying and @is_burier(seat) and not @chests.has(seat.team) and not @passed.has(seat)
}

// The lines that a burier has written so far.
pub fn Round.draft(self, seat: Seat) -> List<Phrase> {
  if not @may_bury(seat) { fail Refusal.not_burying }
  @drafts.get(seat.team) else []
}

pub fn Round.write(edit self, seat: Seat, line: Phrase) {
  lines = @draft(seat)
  if lines.size >= max_note_lines { fail Refusal.note_full }
  @drafts[seat.team] = lines + [line]
}

// Lines are numbered from 1.
pub fn Round.erase(edit self, seat: Seat, number: Int) {
  var lines = @draft(seat)
  if number < 1 or number > lines.size { fail Refusal.no_such_line }
  _ = lines.remove(number - 1)
  @drafts[seat.team] = lines
}

pub fn Round.bury(edit self, seat: Seat, square: Square, roll: Size) {
  spec note = (old @drafts).get(seat.team) else []

  // A burier who hasn't yet buried or passed may do so with any note that singles out the square.
  claim succeeds
    == (@stage is :burying
      and seat.role is :burier
      and @teams.has(seat.team)
      and not (old @chests).has(seat.team)
      and not @passed.has(seat)
      and singles_out(note, @old_map, square))
  claim if succeeds {
    @chests.get(seat.team) is some(buried)
      and buried.square == square
      and buried.note == note
      and buried.torn_line == note[roll % note.size]
  }

  claim if fails { identical(self, old self) }

  @chests[seat.team] = chest.bury(@old_map, square, @draft(seat), roll)
}

pub fn Round.pass(edit self, seat: Seat) {
  if not @may_bury(seat) { fail Refusal.not_burying }
  @passed.add(seat)
}

// Digging

pub fn Round.dug_by(self, seat: Seat) -> List<Square> {
  @digs.filter(dig => dig.seat == seat).map(dig => dig.square)
}

// An onlooker has no digs, and nor has a player with no chest to look for.
pub fn Round.digs_left(self, seat: Seat) -> Int {
  if @stage is not :digging or not @teams.has(seat.team) or @passed.has(seat) { return 0 }
  if not @chests.any((owner, _) => outcome.may_find(seat, owner)) { return 0 }
  digs_each - @digs.count(dig => dig.seat == seat)
}

// Takes a dig, without saying what it found. A dig may be in the sea, which can cover a chest.
pub fn Round.dig(edit self, seat: Seat, square: Square) {
  claim @digs == if succeeds { old @digs + [Dig { seat, square }] } else { old @digs }

  // A player who has a chest to look for and hasn't passed gets their digs, on different squares.
  claim succeeds
    == (@stage is :digging
      and @teams.has(seat.team)
      and not @passed.has(seat)
      and (any owner, _ in @chests { seat != Seat { team: owner, role: :burier } })
      and (old @digs).count(dig => dig.seat == seat) < digs_each
      and not (old @digs).has(Dig { seat, square }))

  if @digs_left(seat) <= 0 { fail Refusal.not_digging }
  if @dug_by(seat).has(square) { fail Refusal.already_dug }
  @digs.push(Dig { seat, square })
}

pub fn Round.stop_digging(edit self, seat: Seat) {
  if @digs_left(seat) <= 0 { fail Refusal.not_digging }
  @passed.add(seat)
}

// What each player may know

// The two rounds agree on all that `seat` may know. They can differ in anything else, such as where
// each chest is, the rest of a rival's note, and anyone else's digs.
pub spec fn Round.is_same_to(self, seat: Seat, other: Round) -> Bool {
  @teams == other.teams
    and @stage == other.stage
    and @passed.has(seat) == other.passed.has(seat)
    and @digs.filter(dig => dig.seat == seat) == other.digs.filter(dig => dig.seat == seat)
    and if @stage is :burying {
      seat.role is :partner
        or not @teams.has(seat.team)
        or (identical(@old_map, other.old_map)
          and @drafts.get(seat.team) == other.drafts.get(seat.team)
          and @chests.has(seat.team) == other.chests.has(seat.team))
    } else {
      identical(@later_map, other.later_map)
        and @chests.get(seat.team)?.note == other.chests.get(seat.team)?.note
        and (every team: Text {
          @chests.get(team)?.torn_line == other.chests.get(team)?.torn_line
        })
    }
}

pub fn Round.visible_map(self, seat: Seat) -> Island? {
  claim (result is none)
    == (@stage is :burying and (seat.role is :partner or not @teams.has(seat.team)))

  // Once the island is back, everyone plays on the later map.
  claim if @stage is not :burying and result is some(map) { identical(map, @later_map) }

  // A partner who saw the old map could simply solve the note on it.
  claim if seat.role is :partner and result is some(map) { identical(map, @later_map) }

  // So could anyone whom an onlooker showed it to.
  claim if not @teams.has(seat.team) and result is some(map) { identical(map, @later_map) }

  // A burier who saw the later map would know which landmarks last.
  claim if @stage is :burying and result is some(map) { identical(map, @old_map) }

  if @stage is not :burying { return @later_map }
  if @is_burier(seat) { @old_map } else { none }
}

// What `seat` holds of a team's note.
pub fn Round.clue(self, seat: Seat, team: Str) -> List<Phrase>? {
  claim (result is none) == (@stage is :burying or not @chests.has(team))
  claim if result is some(lines) and @chests.get(team) is some(buried) {
    if seat.team == team {
      lines == buried.note
    } else {
      lines == [buried.torn_line] and buried.note.has(lines[0])
    }
  }

  if @stage is :burying { return none }
  buried = try @chests.get(team)
  if seat.team == team { buried.note } else { [buried.torn_line] }
}

// The two rounds agree on all that an onlooker may know. While chests are being buried that's only
// who is playing, and afterward it's the later map and the torn lines.
pub spec fn Round.is_same_to_onlookers(self, other: Round) -> Bool {
  @teams == other.teams
    and @stage == other.stage
    and (@stage is :burying
      or (identical(@later_map, other.later_map) and every team: Text {
        @chests.get(team)?.torn_line == other.chests.get(team)?.torn_line
      }))
}

// What a round tells a seat depends only on what that seat may know.
pub proof fn same_answers(one: Round, other: Round, seat: Seat) {
  require one.is_same_to(seat, other)

  claim identical(one.visible_map(seat), other.visible_map(seat))
  claim every team: Text { one.clue(seat, team) == other.clue(seat, team) }
  claim one.dug_by(seat) == other.dug_by(seat)
  claim one.digs_left(seat) == other.digs_left(seat)
  claim one.is_waiting_for(seat) == other.is_waiting_for(seat)

  prove one.digs.count(dig => dig.seat == seat) == one.digs.filter(dig => dig.seat == seat).size
  prove other.digs.count(dig => dig.seat == seat) == other.digs.filter(dig => dig.seat == seat).size

  if one.stage is :digging {
    prove every team: Text { one.chests.has(team) == other.chests.has(team) }
    prove one.chests.any((owner, _) => outcome.may_find(seat, owner))
      == other.chests.any((owner, _) => outcome.may_find(seat, owner))
  }
}

// Whatever its role, an onlooker's seat may know no more than that.
pub proof fn same_to_onlooker(one: Round, other: Round, seat: Seat) {
  require not one.teams.has(seat.team) and one.is_same_to_onlookers(other)

  claim one.is_same_to(seat, other)
}
