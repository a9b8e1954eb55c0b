// The limits of a game, which the page explains and the server enforces.
import ./words

// Games are kept until they're deleted, and anyone can sign up, so one account could otherwise fill
// the server.
pub const max_hosted_games = 1_000

// Besides the host, and not counting those who have left.
pub const max_players = 26

// Everyone in a full game can set one.
pub const max_rounds = 27

// With one copy there would be only one tree.
pub const min_copies = 2

pub const min_passage_words = 5
pub const max_passage_words = 80

// A copy may grow, but not without end.
pub const max_copy_words = 120

// The size is tested first, so that a huge text isn't divided into words.
pub fn has_words(text: Str, least: Int, most: Int) -> Bool {
  text.size <= 4_000 and least <= words.count_in(text) <= most
}
