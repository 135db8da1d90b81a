// What one connection is doing: which seat it has, and how much of the news it has been sent.
// A change is on disk before anyone hears of it.
import sha256
import server/rules
import server/saved_state
import ./capacity { Capacity }
import ./manual
import ./names { Name }
import ./protocol { Command }
import ./refusal { Refusal }
import ./rooms { Room }
import ./state { database, State }
import ./steady_clock { SteadyClock }
import ./tickets { Ticket }
import ./view

pub type Session {
  source: u64,  // Stands for the client's address.
  ticket: Ticket? = none,
  was_ever_seated: Bool = false,
  news_seen: Size = 0,
  // The last round in which the player was shown the start of their turn.
  round_shown: Size? = none,
}

pub fn Session.new(source: u64) -> Session { Session { source } }

pub fn Session.is_seated(self) -> Bool { @ticket is not none }

pub fn Session.has_lost_seat(self) -> Bool { @was_ever_seated and not @is_seated() }

// Returns the lines of the reply. A command that makes news has that as its reply.
//
// The store undoes a change that fails, and nothing else would be undone. So a command has no port
// that could keep anything outside the store.
pub fn Session.run(edit self, command: Command, clock: SteadyClock) -> List<Text>
    uses saved_state.Store, Clock, Log, Random, tasks {
  // A command makes at most one change, so one that's refused has saved nothing.
  claim saved_state.Database.change.calls.size <= 1
  claim if not command.is_change() { saved_state.Database.change never called }
  claim if fails {
    saved_state.Database.change never returned _ and self == old self
  }

  // A room only gets the action that was asked for, with this connection's own ticket and the
  // same time at which the waits were restarted.
  claim before State.act(_, ticket, action, _, given) {
    ticket == old @ticket
      and command == :act(action)
      and given.waits_restarted == clock.waits_restarted
  }

  // An action is only confirmed once the store has saved a change.
  claim if succeeds and command is :act(_) { saved_state.Database.change returned _ }

  // The ticket only changes on taking a seat, and `resume` gives the one for the key that was
  // typed.
  claim if fails or command is not :new(_) | :join(_, _) | :resume(_, _) { @ticket == old @ticket }
  claim if succeeds and command is :resume(code, key) {
    @ticket == Ticket { code, key_hash: sha256.sha256(key) }
  }

  match command {
    :help => manual.help()
    :rules => manual.rules()
    :recipes => manual.recipe_book()
    :buildings => manual.price_list()
    :quit => ["Until next dusk."]
    :new(name) => @open(name)
    :join(code, name) => @join(code, name)
    :resume(code, key) => @resume(code, key)
    :look => {
      ticket = @ticket else fail Refusal.not_seated
      @look(database.state().room(ticket.code), ticket)
    }
    :act(action) => {
      ticket = @ticket else fail Refusal.not_seated
      database.change(
        rules.no_caller(),
        (state, tx) => state.act(ticket, action, tx.now, clock.read()),
      )
      []
    }
  }
}

// ## Taking a seat

fn Session.open(edit self, name: Name) -> List<Text> {
  key = tickets.new_key()
  key_hash = tickets.hash_key(key)
  limit = Capacity.of_this_server()
  code = database.change(
    rules.no_caller(),
    (state, tx) => state.open_room(@source, name, key_hash, tx.now, limit),
  )
  @sit(Ticket { code, key_hash }, 0)
  welcome(name, code, key) + ["Others can join with: join {code} NAME"]
}

fn Session.join(edit self, code: Str, name: Name) -> List<Text> {
  key = tickets.new_key()
  ticket = Ticket { code, key_hash: tickets.hash_key(key) }
  earlier_news =
    database.change(rules.no_caller(), (state, tx) => state.join_room(ticket, name, tx.now))
  @sit(ticket, earlier_news)
  welcome(name, code, key)
}

fn Session.resume(edit self, code: Str, key: Str) -> List<Text> {
  ticket = Ticket { code, key_hash: tickets.hash_key(key) }
  room = database.state().room(code)
  player = room.player_with(ticket.key_hash)
  @sit(ticket, room.news.count)
  greeting: List<Text> = ["Welcome back, {room.names()[player]}."]
  greeting + @look(room, ticket)
}

fn Session.sit(edit self, ticket: Ticket, news_seen: Size) {
  @ticket = ticket
  @was_ever_seated = true
  @news_seen = news_seen
  @round_shown = none
}

fn welcome(name: Name, code: Str, key: Str) -> List<Text> {
  ["You are {name}, in game {code}.", "To come back, keep this to yourself: resume {code} {key}"]
}

// ## News

pub fn Session.has_news(self, state: State) -> Bool {
  ticket = @ticket else return false
  state.news_count(ticket.code) != @news_seen
}

// Returns the news, followed by the view if the player's turn has just begun.
pub fn Session.take_news(edit self) -> List<Text> {
  // A connection may lose its seat here, but never gets another.
  claim @ticket == old @ticket or @ticket is none

  ticket = @ticket else return []
  @catch_up(database.state().room(ticket.code), ticket) catch _ {
    @ticket = none
    ["You no longer have a seat at that game."]
  }
}

fn Session.catch_up(edit self, room: Room, ticket: Ticket) -> List<Text> {
  lines = room.news.since(@news_seen)
  @news_seen = room.news.count
  round = room.round_in_play(room.player_with(ticket.key_hash))
  if round is none or round == @round_shown { lines } else { lines + @look(room, ticket) }
}

fn Session.look(edit self, room: Room, ticket: Ticket) -> List<Text> {
  player = room.player_with(ticket.key_hash)
  @round_shown = room.round_in_play(player)
  view.look(room, player)
}
