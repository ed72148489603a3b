# Reviews

## 2027-01-09, of 80418bd (after the tempo was added)

I found one small bug. The built page was tried in headless Chromium, mostly in real time with real key, mouse and touch events. Nobody has listened to it.

### Bug

**Opening a piece in another tab throws away the draft in this one.**

- Input: open Upstairs, press *Program*, *Compose* and *Add a metronome*. Press *Program* again, and Ctrl-click Backbeat. Shift-click, for a new window, does the same.
- Right answer: Backbeat opens in the other tab, and this tab still has its draft of four metronomes, as it does after a middle click. README.md has a draft dropped by choosing a piece, but no piece is chosen for this tab. A draft isn't saved, so another tab is how someone would look at a piece without losing their work.
- What it did: Backbeat opened in the other tab, and this tab went back to Upstairs with no warning. The draft was gone, and *Compose* began again from three metronomes.

### For the owner to decide

- Should removing one of *Your pieces* ask first, or have an undo? One press of the × in its card's corner deletes it, and only its link can bring it back. A double click removes just one.
- Should *Play* say at once that a piece wasn't saved? With storage full or blocked it plays as usual, and the warning is only in the Program, until a reload. Someone who leaves without looking there or keeping the link loses the piece. A score that isn't saved does get a notice at once.
- Should a full title refuse more typing? Typing `My ` at the front of `abcdefghijklmnopqrstuvwxyz1234` gave `Mabcdefghijklmnopqrstuvwxyz123`. The last character was lost, and the caret jumped to the end.

### What I tried, and found right

- Sound: a drum, a clap and a wood block on a real-time audio clock, at 44.1 and 48 kHz. They were within 7 ms of the dial's hand at all thirteen tempos, and after Back, a hidden tab and a suspended device. Through 80 s of random tempo keys they were within 24 ms, with none lost or doubled. Fifteen minutes rendered offline didn't drift, at eight tempos.
- Known gaps in the sound, which seem harmless: held up for 2.5 s during a change, the bells kept the old tempo until the page ran again, and were then on their beats. Five wood blocks a beat after a bell peak 1% over full level at 320.
- Keys: `-`, `+` and `=` as eight keyboard layouts and the number pad send them, with Ctrl or Cmd, behind a dialog, and once a focused button has become unavailable. Quick clicks and taps all count.
- The proved rules: 1,290 random edits and searches in Compose, and 475 presses, drags, hints and undos in the pieces that they made, beside a separate model and solver. Every pattern, verdict, par, hint and win agreed.
- The largest piece: a verdict took 1.4 s after 30 quick edits, and *Find a start* under a second.
- Links that are cut, altered, unwinnable or have extra parameters, and Back and Forward. Titles with emoji, flags, Hebrew, control characters and 1,500 accents. Two tabs, a worse replay, and storage that's full or blocked.
- Five pieces, including the largest, at 336 window sizes each. Nothing was out of sight or too small.
