// Why a command was refused, in the words that the player sees.
import ./game { Round }
import ./names { Name }

pub table Refusal    | wording: Str {
  unknown_command    | "that isn't a command. Type `help` for the list."
  bad_arguments      | "that isn't how the command goes. Type `help` to see its form."
  bad_name           | "a name is 1 to 12 letters or digits."
  no_such_game       | "there's no game with that code."
  no_such_seat       | "that key doesn't fit a seat at that game."
  name_taken         | "someone in that game has that name."
  game_full          | "that game has four players already."
  not_host           | "only the first player in the list may remove another."
  own_seat           | "you can't remove yourself. Type `retire` to give up your seat."
  no_such_player     | "nobody in this game has that name."
  bad_laps           | "a game lasts 2, 3 or 4 laps."
  not_seated         | "you aren't in a game. Use `new`, `join` or `resume`."
  not_started        | "the game hasn't started. Type `start` when all have come."
  already_started    | "that game has started."
  game_over          | "the game is over."
  not_your_turn      | "it isn't your turn."
  not_moved(Round)   | "you haven't moved this turn. To pass, type `end ROUND`."
  wrong_round(Round) | "this is round ROUND."
  bad_count          | "a count is a whole number, from 1 up."
  no_such_good       | "there's no such good."
  no_such_place      | "there's no such territory."
  outside_twilight   | "workers can only act inside the twilight."
  no_workers         | "you don't have enough free workers."
  no_stock           | "there's none of that to gather there."
  not_on_ground      | "you don't have that much on the ground there."
  not_in_wagon       | "you don't have that much in your wagon."
  wagon_full         | "your wagon hasn't room for that."
  no_such_building   | "there's no such building. Type `buildings` for the list."
  already_built      | "you have that there already, or a better camp."
  cannot_afford      | "your ground there and your wagon don't have the goods for that."
  nothing_to_undo    | "there's no move that you can take back."
  own_turn           | "it's your own turn. Type `end` to end it."
  too_soon           | "a turn may take 5 minutes, or 30 seconds for a player who was just skipped."
  side_too_large     | "each side of an offer may have 6 goods at most."
  repeated_good      | "no kind of good may appear twice in an offer."
  empty_offer        | "only one side of an offer may be `nothing`."
  offer_to_self      | "you can't make an offer to yourself."
  has_retired        | "that player has retired."
  bad_offer_number   | "an offer's number is a whole number, from 1 up."
  not_open(Text)     | "offer NUMBER isn't open."
  not_your_offer     | "that offer is between two other players."
  not_taker          | "only the player who got an offer may accept it."
  not_traders_turn   | "an offer can only be accepted in your turn or its maker's."
  lacks_goods(Name)  | "NAME's wagon lacks the goods for that trade."
  lacks_room(Name)   | "NAME's wagon lacks room for that trade."
  too_many_games     | "your address has opened too many games today."
  server_full        | "the server has no room for another game."
}

pub fn Refusal.message(self) -> Text {
  match self {
    :not_moved(round) | :wrong_round(round) => @wording.replace("ROUND", "{round}")
    :not_open(number) => @wording.replace("NUMBER", number)
    :lacks_goods(name) | :lacks_room(name) => @wording.replace("NAME", name)
    else => @wording
  }
}
