# Reviews

The four bugs below have since been fixed, and the owner has answered the questions. README.md has the rules as they are now.

## 2027-01-09, of 80418bd (after the tempo was added)

I found one small bug. The built page was tried in headless Chromium, mostly in real time with real key, mouse and touch events. Nobody has listened to it.

### Bug

**Opening a piece in another tab throws away the draft in this one.**

- Input: open Upstairs, press *Program*, *Compose* and *Add a metronome*. Press *Program* again, and Ctrl-click Backbeat. Shift-click, for a new window, does the same.
- Right answer: Backbeat opens in the other tab, and this tab still has its draft of four metronomes, as it does after a middle click. README.md has a draft dropped by choosing a piece, but no piece is chosen for this tab. A draft isn't saved, so another tab is how someone would look at a piece without losing their work.
- What it did: Backbeat opened in the other tab, and this tab went back to Upstairs with no warning. The draft was gone, and *Compose* began again from three metronomes.

### For the owner to decide

- Should removing one of *Your pieces* ask first, or have an undo? One press of the × in its card's corner deletes it, and only its link can bring it back. A double click removes just one.
- Should *Play* say at once that a piece wasn't saved? With storage full or blocked it plays as usual, and the warning is only in the Program, until a reload. Someone who leaves without looking there or keeping the link loses the piece. A score that isn't saved does get a notice at once.
- Should a full title refuse more typing? Typing `My ` at the front of `abcdefghijklmnopqrstuvwxyz1234` gave `Mabcdefghijklmnopqrstuvwxyz123`. The last character was lost, and the caret jumped to the end.

### What I tried, and found right

- Sound: a drum, a clap and a wood block on a real-time audio clock, at 44.1 and 48 kHz. They were within 7 ms of the dial's hand at all thirteen tempos, and after Back, a hidden tab and a suspended device. Through 80 s of random tempo keys they were within 24 ms, with none lost or doubled. Fifteen minutes rendered offline didn't drift, at eight tempos.
- Known gaps in the sound, which seem harmless: held up for 2.5 s during a change, the bells kept the old tempo until the page ran again, and were then on their beats. Five wood blocks a beat after a bell peak 1% over full level at 320.
- Keys: `-`, `+` and `=` as eight keyboard layouts and the number pad send them, with Ctrl or Cmd, behind a dialog, and once a focused button has become unavailable. Quick clicks and taps all count.
- The proved rules: 1,290 random edits and searches in Compose, and 475 presses, drags, hints and undos in the pieces that they made, beside a separate model and solver. Every pattern, verdict, par, hint and win agreed.
- The largest piece: a verdict took 1.4 s after 30 quick edits, and *Find a start* under a second.
- Links that are cut, altered, unwinnable or have extra parameters, and Back and Forward. Titles with emoji, flags, Hebrew, control characters and 1,500 accents. Two tabs, a worse replay, and storage that's full or blocked.
- Five pieces, including the largest, at 336 window sizes each. Nothing was out of sight or too small.

## 2027-01-09, of bb188bd (the same code, looking where the first review didn't)

I found three bugs, all in Compose, and none in the rules, the sound or the scores. The built page was tried in headless Chromium in real time. The input method and the high-contrast theme were Chromium's emulations. Nobody has listened to it.

### Bugs, worst first

**1. A short title that's typed with a Chinese or Japanese input method is garbled.**

- Input: open Upstairs, press *Program* and *Compose*, and clear the title. With a pinyin keyboard, enter 我的节拍器小曲. Then type `xian gei zui hao de peng you`, and choose 献给最好的朋友. (Each keystroke was an `Input.imeSetComposition`, and the choice an `Input.insertText`.)
- Right answer: the title is 我的节拍器小曲献给最好的朋友. That's 14 characters, and README.md allows 30. A plain field with `maxlength="30"` gave this for the same input.
- What it did: the title became `我的节拍器小曲xian gei zui hao de pen`, the chosen words never came, and *Play* kept that title. It happens when the title and the spelling that's still being typed pass 30 together. After 27 kana, typing 東京 left `とうk`.

**2. In a high-contrast theme, Compose doesn't show which notes are marked.**

- Input: turn on forced colors, as a Windows contrast theme does (`forced-colors: active`). Open Backbeat, and press *Program* and *Compose*.
- Right answer: the request's grid shows Drum on 1 and 5, and Clap on 3 and 7. Nothing else in Compose shows the request. The chosen beat, Hold and *Rhythm* all stay marked in the same theme.
- What it did: all sixteen cells looked alike, in both the dark theme and the light, so a rhythm has to be written blind. The starting beats' cells lose their marks too, though the stack's tags still give those.

**3. After the clipboard is refused, taking back an edit steals the keyboard.**

- Input: deny the page the clipboard. Open Upstairs, and press *Program*, *Compose* and *Copy link*, which shows the link to select. Click at the end of the title, and type `x`, Backspace and ` two`.
- Right answer: the title is `Upstairs two`. The link wasn't asked for again, so the focus should stay in the title.
- What it did: at the Backspace, the link's read-only field came back and took the focus. The rest of the typing was lost, and the title stayed `Upstairs`. Stepping A's starting beat from 8 to 7 and back with the arrow keys loses the focus in the same way.

### For the owner to decide

- Should a double click on a metronome's × remove just one? In a draft of Boom bap, one on *Remove A* took A and B, and the board under A to C with them. A draft has no undo.
- Will the page really have its site to itself, as README.md assumes? It also says that it works from any folder. If another page on the site has saved something under "scores", the first win replaces it, and the old value is moved to "scores.unread" or "scores.replaced".
- Should the letter keys work on a keyboard that isn't Latin? With a Russian layout, the P key doesn't hold. The buttons still do.
- Should a narrow window allow for large text? At 390x800 with the browser's font at 24 px, the sound's button is off the right edge until you scroll. At 32 px, *Slower* and *Faster* stayed covered wherever I scrolled them to. A 1366x650 window is fine at both.

### What I tried, and found right

- About 10,000 random clicks, taps, two-finger drags, canceled touches, keys, Backs and Forwards, across pieces, links, dialogs and Compose, some with the processor slowed four times. Nothing panicked or stayed on "Thinking…", and no score got worse. At 220 pauses, the piece matched the address, and the real audio output was sounding just when it should be.
- Hosting: the worker's script missing, answered with HTML or stalled, a slow main script, the release's content policy, and an address that ends in index.html. Opened as a file, it says that it needs a server.
- A page that comes out of the back-forward cache after another tab has won and composed. It shows both, and its next win loses neither.
- Windows below the promised sizes, at fourteen sizes down to 320x256. Every control on stage, in the Program and in Compose could be reached.
- Titles with a byte-order mark, NUL, half a surrogate pair, a tab, markup or a right-to-left override. Each came back from its link as *Play* had shown it.
- The beats' keys on AZERTY and the number pad, Caps Lock, and keys after *Next piece*. Double clicks on the Program's cards, *Play* and *Close* made no stray shove.
- Encores 301 to 1,300 and three huge ones all open. With 500 of *Your pieces*, the Program opens in 0.3 s. After 900 changes of loop and tempo, the audio nodes hadn't piled up.
