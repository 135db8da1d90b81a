// Taking and freeing seats, until the game starts.
part of rooms

pub fn Room.join(edit self, name: Name, key_hash: KeyHash, now: Moment) {
  claim succeeds == (old self).admits(name)
  claim if succeeds { has_joined(old self, self, name, key_hash, now) }

  if @game is not none { fail Refusal.already_started }
  if @seats.size == max_players { fail Refusal.game_full }
  if @seats.any(seat => seat.name == name) { fail Refusal.name_taken }

  @last_used = now
  @seats.push(Seat { name, key_hash })
  @news.add("{name} joins. Players: {@names().join(", ")}.")
}

fn Room.remove(edit self, player: Size, name: Name) {
  if @game is not none { fail Refusal.already_started }
  if player != 0 { fail Refusal.not_host }
  removed = @seats.find_where(seat => seat.name == name) else fail Refusal.no_such_player
  if removed == player { fail Refusal.own_seat }

  _ = @seats.remove(removed)
  @news.add("{@seats[player].name} removes {name}. Players: {@names().join(", ")}.")
}

fn Room.start(edit self, laps: Laps, steady: SteadyTime) {
  if @game is not none { fail Refusal.already_started }

  var terrains = Terrain.all, rng = random.new(Random.below(Int.max_value()))
  rng.shuffle(edit terrains)
  game = Game(@seats.size, laps, terrains)
  @news.add_all(narration.start(game) + narration.new_turn(game, @names()))
  @game = game
  @begin_turn(steady)
}
