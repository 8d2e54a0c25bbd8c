# Reviews

## 2027-01-08, at 42f5fce

One small bug. No wrong winner, verdict, plan, note or reply was seen, and no panic.

### What was tried

All of it was on the built page, in Chromium.

- **9,000 random steps, compared with a separate model of the rules.** They made 665 finished games, 656 replies and 420 plans, over nights, shuffles, both sides and all four opponents, with hints, undos and restarts in between. The model checked the winner, the total, the deciding turn, hints, the size of each plan, notes, awards, rounds of replies, "Last time", and that full strength keeps a win.
- **Input:** double clicks on buttons that something else replaces, held keys, shortcuts in dialogs, 14 odd addresses, and 300 presses of Shuffle, of which the slowest took 0.16 s.
- **Saving:** storage that's full, blocked or damaged, and a second tab that forgets the notes and changes sides.
- **Sound:** three minutes of a medley on the real clock, with no gap, clipping or real growth in memory. Also mute, pause, a plan's medley, and a browser with no audio.
- **Layout:** night 10 and its plan, at six sizes from 320 × 568 to 1920 × 1080.

### Bugs

1. **Start over can't be pressed after a hint for the first cut, so the win is silver.**
   - **Input:** in a fresh browser, on night 1 as Sunny at full strength, press Hint and then the Start over button. Cut Cold Coffee → Almost, and win with no more help.
   - **Right answer:** a new game, and a gold record. README.md says, "You can read the winning cut, start over and win gold with it."
   - **What it did:** the button is disabled, the hint still counts, and the win says "A silver record!" Picking night 1 again doesn't help. The R key does start over at that point, and the same win is then gold. With a mouse or on a phone, you need a way round it, such as a throwaway cut or a reload.
   - The button is also disabled after Go back to it returns to turn 1. The board looks like a new game there, but a win is silver.

### For the owner to decide

README.md gives each of these as a rule, but they could disappoint a player.

- **Full strength can still give the same reply every time,** though the last ticket asks for new replies at every strength. On night 1, Cut nothing always gets Almost → No Reply, which is the only reply that wins. Varying it would break the brief's rule that full strength wins whenever it can.
- **Nothing asks before a game or the notes are lost, and neither can be brought back.** One press of Shuffle ends the game in hand, and the old address isn't left in the browser's history. One press of Forget these clears that list in every tab.

### Also noticed

- At 320 pixels wide, a plan's outer two buttons are slightly cut off, but can be pressed. On a phone held sideways (844 × 390), a plan opens with its heading and the top of the board scrolled out of view.
- A damaged address opens something else without saying so. `?shuffle=4512&side=misty.`, with a sentence's full stop, opened Sunny's side.
