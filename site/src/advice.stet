// Looks ahead after every move, to give hints and to notice a dead end.
import worker
import ./game { Game }
import ./play
import ./solver { shortest_route }
import ./stack { Shove }

pub type Outlook = unknown | route(List<Shove>) | dead_end

// A finding and a request for a hint each keep the game that they're about, so neither can be
// applied to a later one.
var finding: (Game, Outlook)? = none
var asked_about: Game? = none

pub live outlook = if @finding is some((game, found)) and game == play.game {
  found
} else {
  :unknown
}

pub live is_hint_wanted = @asked_about == play.game
pub live hint = if @is_hint_wanted and @outlook is :route(route) { route.first() } else { none }

fn outlook_of(game: Game) -> Outlook {
  route = shortest_route(game.puzzle.stack, game.puzzle.goal, game.pattern) else return :dead_end
  :route(route)
}

task look_ahead {
  restart on play.game

  leave_beat_alone()
  game = copy play.game
  found = (await worker.run(() => outlook_of(game))) else outlook_of(game)
  @finding = (game, found)
}

pub action ask_for_hint() {
  restart if running

  @asked_about = play.game
  await until @outlook != :unknown
  if @hint is some(shove) { play.choose_beat(shove.beat) }
}

// A hint that's still on its way mustn't overrule what the listener has done since asking for it.
pub fn leave_beat_alone() { ask_for_hint.stop() }
