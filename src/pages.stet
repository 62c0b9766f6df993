// What each stage of a round has to show. layout.stet puts that on the screen.
import ./app { Side }
import ./board { Picture }
import ./choosing { Choosing }
import ./hiding { Hiding }
import ./replay { Replay }
import ./round { Whistle }
import ./seeking { Seeking }
import ./story
import ./tips { Tips }

// A part that's none is left off the screen.
pub data Page {
  heading: Text,
  is_whistle_used_up: Bool? = none,
  tips: Tips? = none,
  picture: Picture,
  moves_made: Int,
  news: List<Text>,
  whistle_news: Whistle? = none,
  prompt: Text,
  keys: List<(Text, Text)>,
}

pub fn seeking_page(game: Seeking) -> Page {
  claim identical(result.picture, game.picture())

  Page {
    heading: "You're seeking",
    is_whistle_used_up: game.round.has_whistled(),
    tips: game.tips,
    picture: game.picture(),
    moves_made: game.round.moves_made(),
    news: story.tell_turn(game.round.known.looks),
    whistle_news: game.whistle_news,
    prompt: game.prompt(),
    keys: [("1 2 a-o Tab", "pick"), ("arrows", "aim"), ("Enter", "move"), ("t", "tip")],
  }
}

pub fn choosing_page(start: Choosing) -> Page {
  claim identical(result.picture, start.picture())

  Page {
    heading: "You're hiding",
    tips: start.tips,
    picture: start.picture(),
    moves_made: 0,
    news: [
      "Mum and Dad are counting, with their eyes shut.",
      "Go anywhere that's out of plain sight.",
    ],
    prompt: start.prompt(),
    keys: [("arrows", "look for a spot"), ("Enter", "hide there"), ("t", "tip")],
  }
}

pub fn hiding_page(game: Hiding) -> Page {
  claim identical(result.picture, game.picture())

  Page {
    heading: "You're hiding",
    tips: game.tips,
    picture: game.picture(),
    moves_made: game.round.moves_made(),
    news: story.tell_turn(game.round.known.looks),
    prompt: game.prompt(),
    keys: [("arrows", "aim"), ("Enter", "step, or keep still"), ("t", "tip")],
  }
}

pub fn replay_page(ended: Replay, side: Side) -> Page {
  claim identical(result.picture, Picture { ..ended.picture(), is_players_child: side is :hider })

  is_found = ended.round.phase() is :found
  moves = ended.round.moves_made().with_noun("move", "moves")
  arrows: List<(Text, Text)> = if ended.motion is :opening { [] } else { [("← →", "step")] }
  Page {
    heading: if ended.motion is :opening { "The round is over" } else { "Replay" },
    picture: Picture { ..ended.picture(), is_players_child: side is :hider },
    moves_made: ended.moves_made(),
    news: story.tell_turn(ended.looks_so_far()),
    whistle_news: if ended.has_bark() { :answered } else { none },
    prompt: match (side, is_found) {
      (:seeker, true) => "You win! You found the kid in {moves}."
      (:seeker, false) => "Supper time, and the kid is still hidden. You lose."
      (:hider, true) => "Mum and Dad found you in {moves}. You lose."
      (:hider, false) => "Supper time, and they never found you. You win!"
    },
    keys: arrows + [
      ("Space", if ended.motion is :playing { "pause" } else { "play" }),
      ("r", "rematch"),
      ("x", "swap"),
      ("0", "title"),
    ],
  }
}

// The seeker's page depends only on what's been seen, on what the player has picked and aimed, on
// whether that move is held, and on what they've been told of their tips and their whistle.
pub proof fn the_seekers_page_gives_nothing_away(a: Seeking, b: Seeking) {
  require identical(a.round.known, b.round.known), a.plan == b.plan
  require a.tips == b.tips, a.whistle_news == b.whistle_news

  claim if seeking_page(a) returns one and seeking_page(b) returns other { identical(one, other) }
}
