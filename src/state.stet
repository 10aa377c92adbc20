// The state that all connections share, and what each command does to it. A change runs on a
// draft, so if it panics, the state stays as it was and the other connections carry on.
import codec
import shared_state { SharedState, Tx, Visitor }
import ./clients { ClientId, Clients }
import ./command { Command, Move }
import ./game { Game }
import ./moves
import ./roster { Name, Player }
import ./screen { Deed }
import ./wording

pub shared port Shared = SharedState<State>

pub type State { pub clients: Clients, game: Game }

data Refused { reason: Text }

fn State.visit_tables(edit self, edit visitor: Visitor) { @clients.visit_tables(edit visitor) }

pub fn new(take game: Game) -> SharedState<State> {
  shared_state.new(State { clients: Clients(), game }, State.visit_tables)
}

pub fn State.connect(edit self, edit tx: Tx) -> ClientId {
  client = @clients.open()
  @clients.tell(edit tx, client, screen.welcome)
  client
}

pub fn State.disconnect(edit self, edit tx: Tx, client: ClientId, now: MonotonicTime) {
  // A lost connection changes nothing in the game, except that its player is away.
  claim identical(@game.round, old @game.round) and @game.deadline == old @game.deadline
  claim identical(@game.ending, old @game.ending)
  claim identical(@game.roster.doubloons, old @game.roster.doubloons)
  claim identical(@game.roster.contenders, old @game.roster.contenders)
  claim @game.roster.players.size == old @game.roster.players.size
  claim every index, was in old @game.roster.players {
    player = @game.roster.players[index]
    player.seat == was.seat
      and player.name == was.name
      and (player == was or (was.presence == :here(client) and player.presence is :away(_)))
  }

  @announce(edit tx, client, :cut_off)
  @game.roster.lose_connection(client, now)
  @clients.close(client)
}

pub fn State.handle_line(edit self, edit tx: Tx, client: ClientId, line: Str, now: MonotonicTime) {
  // No move is made once its stage's time is up.
  claim before State.play(state, _, _, _) { not state.game.is_overdue(now) }

  // Each seat's key spells out at least 128 random bits, so nobody can guess it.
  claim before roster.Roster.join(_, _, _, _, key) {
    last Random.bytes(_) returned bytes and bytes.size >= 16 and key == codec.hex(bytes)
  }

  @advance(edit tx, now)  // A deadline may have passed since the clock was last checked.
  request = command.parse(line) catch e { return @clients.tell(edit tx, client, e.advice()) }
  @run(edit tx, client, request, now) catch e {
    match e {
      roster.Refusal(:wrong_key) => @clients.tell_last(edit tx, client, screen.explain(:wrong_key))
      roster.Refusal(refusal) => @clients.tell(edit tx, client, screen.explain(refusal))
      Refused(refused) => @clients.tell(edit tx, client, refused.reason)
    }
  }

  @advance(edit tx, now)
}

// Takes every step that's due, and tells each player their side of it.
pub fn State.advance(edit self, edit tx: Tx, now: MonotonicTime) {
  claim not @game.is_overdue(now) and not @game.is_stalled(now)

  // Each connection is sent only the headline, and what its own player sees.
  claim before Clients.tell(_, _, to, message) {
    (last screen.headline returned text and message == text)
      or (last screen.news(_, _, player, _) returned some(view)
        and message == view
        and player.presence == :here(to))
  }

  while @game.advance(now) is some(event) {
    headline = screen.headline(@game, event, now)
    @game.roster.for_each_connected((client, player) => {
      @clients.tell(edit tx, client, headline)
      if screen.news(@game, event, player, now) is some(view) {
        @clients.tell(edit tx, client, view)
      }
    })
  }
}

// All that a request from `client` may make of a player who stays seated.
spec fn may_become(
  was: Player,
  player: Player,
  client: ClientId,
  request: Command,
  now: MonotonicTime,
) -> Bool {
  player.seat == was.seat
    and player.name == was.name
    and (player.presence == was.presence
      or (was.presence == :here(client) and request is :quit)
      or (request is :rejoin(key) and was.has_key(key))
      or (was.presence is :kept(_) and player.presence == :last_minute(now + 1m)))
}

// Carries out one command. All that's promised of any command is claimed here, by subject: the
// round, scores, seats, replies, the reckoning and onlookers. As in `Game.advance`, the claims
// spell out their times and read `presence`, so that they don't share a slip with the code.
fn State.run(edit self, edit tx: Tx, client: ClientId, request: Command, now: MonotonicTime) {
  spec asker = (old @game).roster.player_at(client)

  // THE ROUND

  // No command ends or replaces a round, or moves a deadline.
  claim @game.round?.stage == old @game.round?.stage and @game.deadline == old @game.deadline
  claim if old @game.round is some(was) and @game.round is some(current) { current.continues(was) }

  // A connection looks and moves only as the player who is on it.
  claim before screen.look(_, player, _) { player.presence == :here(client) }
  claim before moves.answer(_, seat, _) { asker?.seat == seat }
  claim before moves.reply(_, seat, _, _) { asker?.seat == seat }

  // SCORES

  // No command changes a score or who can win, except that a team goes with its last hand.
  claim every team, purse in @game.roster.doubloons {
    purse == ((old @game.roster.doubloons).get(team) else 0)
  }

  claim request is :dismiss(_) or identical(@game.roster.contenders, old @game.roster.contenders)
  claim every team, _ in @game.roster.doubloons {
    @game.roster.contenders.has(team) == (old @game.roster.contenders).has(team)
  }

  // SEATS

  // No command gives a seat to a connection that didn't send its key. None frees a seat, unless it
  // dismisses a hand who isn't in a round.
  claim every was in old @game.roster.players {
    (was.presence is :hired and request == :dismiss(was.name) and not @game.is_playing(was))
      or any player in @game.roster.players { may_become(was, player, client, request, now) }
  }

  // Any join, and a rejoin that succeeds, leave no seat kept. Nothing else touches one.
  spec has_someone_come = request is :join(_, _) or (request is :rejoin(_) and succeeds)
  claim if has_someone_come {
    every player in @game.roster.players { player.presence is not :kept(_) }
  } else {
    every was in old @game.roster.players {
      if was.presence is :kept(_) { @game.roster.players.has(was) }
    }
  }

  // REPLIES

  // The reply goes to the connection that asked. Any other only gets an announcement or a goodbye.
  claim before Clients.tell(_, _, to, message) {
    to == client
      or message == screen.replaced
      or (last screen.announcement returned text and message == text)
  }

  // THE RECKONING

  // Any seated player can have the kept reckoning, which no command changes. Only they are sent it.
  claim identical(@game.ending, old @game.ending)
  claim if request is :reckoning {
    succeeds == (asker is not none and @game.ending is not none)
      and Clients.tell.calls.size == if succeeds { 1 } else { 0 }
  }

  claim before Clients.tell(_, _, to, message) {
    if request is :reckoning {
      to == client and (old @game).ending is some(kept) and message == screen.recount(kept.value)
    }
  }

  // ONLOOKERS

  // An onlooker can't move in the round.
  claim before moves.answer(current, seat, _) { current.teams.has(seat.team) }

  // Looking, and any move that an onlooker tries, change nothing and tell nobody else anything.
  spec is_only_looking = request is :look
    or (request is :play(_) and asker is some(onlooker) and not (old @game).is_playing(onlooker))
  claim if is_only_looking { identical(@game, old @game) }
  claim before Clients.tell(_, _, to, _) {
    if is_only_looking { to == client }
  }

  // An onlooker's `read`, `try` and `ideas` are answered in any round, and no other move is.
  claim if is_only_looking and request is :play(move) {
    succeeds == (@game.round is not none and move is :read(_) | :try_phrase(_) | :ideas(_))
  }

  claim before Clients.tell(_, _, _, message) {
    if is_only_looking and request is :play(move) {
      last moves.reply(current, _, asked, _) returned text
        and message == text
        and asked == move
        and (old @game).round is some(was)
        and identical(current, was)
    }
  }

  match request {
    :help => @clients.tell(edit tx, client, command.help)
    :phrases => @clients.tell(edit tx, client, wording.guide)
    :who => @clients.tell(edit tx, client, screen.standings(@game.roster))
    :join(name, team) => @join(edit tx, client, name, team, now)
    :rejoin(key) => @rejoin(edit tx, client, key, now)
    :hire(name, team) => @hire(edit tx, client, name, team)
    :dismiss(name) => @dismiss(edit tx, client, name)
    :ready => @ready(edit tx, client)
    :look => @show(edit tx, client, now)
    :reckoning => @repeat_reckoning(edit tx, client)
    :play(move) => @play(edit tx, client, move)
    :quit => {
      @announce(edit tx, client, :left)
      @game.roster.quit(client)
      @clients.tell_last(edit tx, client, "Fair winds.")
    }
  }
}

fn State.join(
  edit self,
  edit tx: Tx,
  client: ClientId,
  name: Name,
  team: Name,
  now: MonotonicTime,
) {
  @game.roster.give_last_minute(now)  // The join may be refused just because a seat is kept.
  key = codec.hex(Random.bytes(16))
  @game.roster.join(client, name, team, key)
  @announce(edit tx, client, :joined)
  greeting = "Welcome to team {team}, {name}. If you're cut off, connect again and type:"
  @clients.tell(edit tx, client, "{greeting}\n  rejoin {key}")
  @show(edit tx, client, now)
}

fn State.rejoin(edit self, edit tx: Tx, client: ClientId, key: Str, now: MonotonicTime) {
  // The old connection may be dead without the server knowing it yet.
  if @game.roster.rejoin(client, key) is :here(earlier) {
    @clients.tell_last(edit tx, earlier, screen.replaced)
  }

  @game.roster.give_last_minute(now)
  @announce(edit tx, client, :back)
  @clients.tell(edit tx, client, "Welcome back.")
  @show(edit tx, client, now)
}

fn State.hire(edit self, edit tx: Tx, client: ClientId, name: Name, team: Name) {
  _ = @seated(client)
  @game.roster.hire(name, team)
  @announce(edit tx, client, :hired(name, team))
}

fn State.dismiss(edit self, edit tx: Tx, client: ClientId, name: Str) {
  _ = @seated(client)
  @game.roster.dismiss(name, @game.round?.teams else [])
  @announce(edit tx, client, :dismissed(name))
}

fn State.seated(self, client: ClientId) -> Player {
  @game.roster.player_at(client) else fail Refused { reason: "First type `join NAME TEAM`." }
}

fn State.show(edit self, edit tx: Tx, client: ClientId, now: MonotonicTime) {
  @clients.tell(edit tx, client, screen.look(@game, @seated(client), now))
}

fn State.repeat_reckoning(edit self, edit tx: Tx, client: ClientId) {
  _ = @seated(client)
  ending = @game.ending else fail Refused { reason: "There's been no reckoning yet." }
  @clients.tell(edit tx, client, screen.recount(ending.value))
}

fn State.ready(edit self, edit tx: Tx, client: ClientId) {
  player = @seated(client)
  if @game.round is not none { fail Refused { reason: "A round is under way already." } }
  if @game.mark_ready(player) { @announce(edit tx, client, :ready) }
  @clients.tell(edit tx, client, "You're ready.")
}

fn State.play(edit self, edit tx: Tx, client: ClientId, move: Move) {
  player = @seated(client)
  if not @game.is_playing(player) { return @answer_onlooker(edit tx, client, player, move) }

  edit current = @game.round else panic("a player who is playing has a round")

  was_awaited = current.is_waiting_for(player.seat)
  @clients.tell(edit tx, client, moves.answer(edit current, player.seat, move))
  if was_awaited and not current.is_waiting_for(player.seat) { @announce(edit tx, client, :done) }
}

// An onlooker may only ask questions, so the round is only read.
fn State.answer_onlooker(edit self, edit tx: Tx, client: ClientId, onlooker: Player, move: Move) {
  if @game.round is some(current) and move.is_question() {
    return @clients.tell(edit tx, client, moves.reply(current, onlooker.seat, move, setback: none))
  }

  fail Refused { reason: "You aren't in a round. Type `look`." }
}

// Tells the players what the one at `client` has done, if that client has a seat.
fn State.announce(edit self, edit tx: Tx, client: ClientId, deed: Deed) {
  doer = @game.roster.player_at(client) else return
  message = screen.announcement(doer.name, doer.seat.team, deed)
  @game.roster.for_each_connected((listener, _) => {
    if listener != client or deed.is_told_to_doer() { @clients.tell(edit tx, listener, message) }
  })
}
