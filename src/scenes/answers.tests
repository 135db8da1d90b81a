// The answers that several scenes expect, each as the whole line that arrives. They're spelled out
// again here, so that a change to the server's wording fails a test.
import server/scenarios { stored_rows }
import ./client { send }

pub const unseated = "You no longer have a seat at that game.\n"
pub const too_quiet = "You've been quiet for too long. Goodbye.\n"
pub const too_long = "That line is too long. Goodbye.\n"

// ## Refusals

pub const unknown_command = "No: that isn't a command. Type `help` for the list.\n"
pub const bad_form = "No: that isn't how the command goes. Type `help` to see its form.\n"
pub const bad_name = "No: a name is 1 to 12 letters or digits.\n"
pub const not_seated = "No: you aren't in a game. Use `new`, `join` or `resume`.\n"
pub const wrong_key = "No: that key doesn't fit a seat at that game.\n"
pub const game_full = "No: that game has four players already.\n"
pub const no_such_player = "No: nobody in this game has that name.\n"
pub const not_started = "No: the game hasn't started. Type `start` when all have come.\n"
pub const already_started = "No: that game has started.\n"
pub const game_over = "No: the game is over.\n"
pub const not_your_turn = "No: it isn't your turn.\n"
pub const no_workers = "No: you don't have enough free workers.\n"
pub const no_stock = "No: there's none of that to gather there.\n"
pub const not_in_wagon = "No: you don't have that much in your wagon.\n"
pub const nothing_to_undo = "No: there's no move that you can take back.\n"

pub const too_soon =
  "No: a turn may take 5 minutes, or 30 seconds for a player who was just skipped.\n"

pub const not_your_offer = "No: that offer is between two other players.\n"
pub const too_many_games = "No: your address has opened too many games today.\n"
pub const not_saved = "No: the server couldn't save that. Try again later.\n"

pub fn not_moved(round: Int) -> Text {
  "No: you haven't moved this turn. To pass, type `end {round}`.\n"
}

pub fn wrong_round(round: Int) -> Text { "No: this is round {round}.\n" }

pub fn not_open(offer: Str) -> Text { "No: offer {offer} isn't open.\n" }

// Expects that answer and no more, and that nothing is saved.
pub fn expect_refusal(connection: Str, line: Str, refusal: Str) {
  saved = stored_rows("rooms")
  expect send(connection, line) == refusal
  expect stored_rows("rooms") == saved
}
