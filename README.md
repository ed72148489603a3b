# Nudge the Metronomes

A puzzle that you can hear. Metronomes stand on boards that roll on other boards, and each ticks on one of the eight beats of a bar. Shove the boards until the clatter becomes the rhythm that you were asked for.

1. **Choose a beat** on the dial. The arrow over each metronome shows which way it swings on that beat, and *Hold* stops the pendulums there.
2. **Shove a board,** by the arrow at either end or by dragging it. Pointing at an arrow, or dragging without letting go, shows what would happen.
3. **Listen.** Whatever was swinging with the shove now ticks a beat sooner, and whatever was swinging against it ticks a beat later.

There are sixteen pieces, and then as many encores as you like. *How to play* lists the keys. All the sound is synthesized in the page, and the only thing saved is your best scores, in your own browser.

It's written in Stet, whose pages are experimental. It has been tried only in Chromium. These commands need Node 22.15 or later, and the tests need Chromium too.

    stet run --watch    # serves it at http://127.0.0.1:8080
    stet test           # runs the tests
    stet prove          # proves the claims
    stet release        # writes the site to site/dist, which works from any folder

## The rules that it keeps

| Rule | What's proved | What's only tested |
|-|-|-|
| A shove moves each metronome above its board by exactly one step, chosen by its swing. | Each one above the board goes one beat sooner if it swings with the shove, and one later if it doesn't. No other moves. | That the pendulums, arrows and boards are drawn the way that the rule has them. |
| Two in step on the same board never separate. | They stay in step through any run of shoves. Also, two on one board that are an odd number of beats apart stay so. | The message that names such a pair. |
| The ticks heard match the positions shown. | Each note is scheduled for just those milliseconds at which the picture's clock is on its beat, from any starting point and for any length of time. | That the page schedules the notes that it shows, and that the picture follows the sound's clock. The tests use a fake speaker for this. Of the Web Audio code they check only that it runs, and its output was measured once by hand. |
| Hesitation costs nothing. | A game's pattern is always what its list of shoves makes of the start, and a shove is only a board, a beat and a side. | That the page makes the same shove whenever it's pressed. |
| You win by unison or the requested rhythm. | Unison is met just when all share a beat. A rhythm is met just when the notes played are the notes asked for. | What the page shows for a win, and the stars. |
| Par is the fewest shoves, and hints are right. | If the solver gives a route, it wins and none is shorter. If it gives none, no route of any length wins. | That each piece's par is the solver's, that encores can be won, and that the page shows the solver's answer. |
| Playing again can't spoil a score. | Recording a win keeps the lower count, and leaves the other scores alone. | Saving and loading, also from two tabs. |

The proofs are about calls that return. They don't say that the page never panics.

## Where the brief was silent

- A pendulum goes there and back once a bar. It swings right on the beat of its tick and the three before, and left on the other four.
- A board can be shoved either way. Left on one beat does the same as right half a bar later.
- A shove takes effect at once. The bar jumps to its beat, waits there without ticking while the board rolls, and goes on.
- Unison may be on any beat, but a rhythm has to be on the beats that it names. The page says so when it's right but early or late. Any metronome with the right voice may play a note, and spare ones may double up.
- Undo and hints are free. A win in par earns three stars, one within two more shoves earns two, and any other earns one. A won piece takes no more shoves until it's undone or started over.
- Every piece is open from the start. A reload keeps the piece and the scores, but not an unfinished attempt.
- Sound starts when you first choose a beat, shove or hold, unless you've muted it. *Hear the request* turns it on even then, and the metronomes rest meanwhile, so that what's shown is still what's heard. A hidden tab is silent.

## The code

It's all in site/src.

| Part | Files |
|-|-|
| The rules, with their claims | swing, stack, goal, game, solver, schedule, scores |
| The puzzles | program, encore, repertoire |
| Sound | voice, synth, speaker |
| Geometry and words | motion, layout, tracks, names, commentary |
| State and input | play, transport, advice, controls, dragging, keys |
| Views | app, stage, board, metronome, dial, request, prompter, toolbar, playbill, help, stars, arrow |

It uses Stet's look, icons, dialog and shortcuts. It leaves out these parts:

- extra/undo, because a game's list of shoves is already its history, and the claims are about that list.
- Toasts, because a hint or a dead end should stay on show until the next move.
- Tooltips, because the controls are labeled in words wherever there's room, and pointing at a handle already shows its effect.
- list_keys, because the handles form a grid of boards and sides, and the arrow keys for it come through shortcuts.
