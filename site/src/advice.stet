// Looks ahead after every move, to give hints and to notice a dead end.
import ./background
import ./game { Game }
import ./play
import ./solver { shortest_route }
import ./stack { Shove }

pub type Outlook = unknown | route(List<Shove>) | dead_end

// An outlook is kept with the game that it's about, so it can't be applied to a different one.
var latest: (Game, Outlook)? = none

// A hint lasts until the game changes, and doesn't come back if the same game comes round again.
pub var is_hint_wanted = false

pub live outlook = if @latest is some((game, found)) and game == play.game {
  found
} else {
  :unknown
}

pub live hint = if @is_hint_wanted and @outlook is :route(route) { route.first() } else { none }

fn outlook_of(game: Game) -> Outlook {
  route = shortest_route(game.puzzle.stack, game.puzzle.goal, game.pattern) else return :dead_end
  :route(route)
}

task look_ahead {
  // A composed copy is another piece, though its game is the same.
  restart on play.game, play.piece

  @is_hint_wanted = false
  game = copy play.game
  found = await background.run(() => outlook_of(game))
  @latest = (game, found)
}

pub action ask_for_hint() {
  restart if running

  @is_hint_wanted = true
  await until @outlook != :unknown
  if @hint is some(shove) { play.choose_beat(shove.beat) }
}

// A hint that's still on its way mustn't overrule a beat that's been chosen since it was asked for.
pub fn leave_beat_alone() { ask_for_hint.stop() }
