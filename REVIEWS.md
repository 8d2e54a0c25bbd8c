# Reviews

## 2027-01-08, at 42f5fce

One small bug. No wrong winner, verdict, plan, note or reply was seen, and no panic.

### What was tried

All of it was on the built page, in Chromium.

- **9,000 random steps, compared with a separate model of the rules.** They made 665 finished games, 656 replies and 420 plans, over nights, shuffles, both sides and all four opponents, with hints, undos and restarts in between. The model checked the winner, the total, the deciding turn, hints, the size of each plan, notes, awards, rounds of replies, "Last time", and that full strength keeps a win.
- **Input:** double clicks on buttons that something else replaces, held keys, shortcuts in dialogs, 14 odd addresses, and 300 presses of Shuffle, of which the slowest took 0.16 s.
- **Saving:** storage that's full, blocked or damaged, and a second tab that forgets the notes and changes sides.
- **Sound:** three minutes of a medley on the real clock, with no gap, clipping or real growth in memory. Also mute, pause, a plan's medley, and a browser with no audio.
- **Layout:** night 10 and its plan, at six sizes from 320 × 568 to 1920 × 1080.

### Bugs

1. **Start over can't be pressed after a hint for the first cut, so the win is silver.**
   - **Input:** in a fresh browser, on night 1 as Sunny at full strength, press Hint and then the Start over button. Cut Cold Coffee → Almost, and win with no more help.
   - **Right answer:** a new game, and a gold record. README.md says, "You can read the winning cut, start over and win gold with it."
   - **What it did:** the button is disabled, the hint still counts, and the win says "A silver record!" Picking night 1 again doesn't help. The R key does start over at that point, and the same win is then gold. With a mouse or on a phone, you need a way round it, such as a throwaway cut or a reload.
   - The button is also disabled after Go back to it returns to turn 1. The board looks like a new game there, but a win is silver.

### For the owner to decide

README.md gives each of these as a rule, but they could disappoint a player.

- **Full strength can still give the same reply every time,** though the last ticket asks for new replies at every strength. On night 1, Cut nothing always gets Almost → No Reply, which is the only reply that wins. Varying it would break the brief's rule that full strength wins whenever it can.
- **Nothing asks before a game or the notes are lost, and neither can be brought back.** One press of Shuffle ends the game in hand, and the old address isn't left in the browser's history. One press of Forget these clears that list in every tab.

### Also noticed

- At 320 pixels wide, a plan's outer two buttons are slightly cut off, but can be pressed. On a phone held sideways (844 × 390), a plan opens with its heading and the top of the board scrolled out of view.
- A damaged address opens something else without saying so. `?shuffle=4512&side=misty.`, with a sentence's full stop, opened Sunny's side.

## 2027-01-08, second review, at 0ee9942

Three small bugs, none of them in the rules. No panic was seen. The code hasn't changed since the review above, so its bug is still open.

### What was tried

This looked where that review didn't. Apart from the shuffles, it was all on the built page, in Chromium, with emulated touch and display settings.

- **All 99,999 shuffles,** dealt by a native build and checked against a separate model. Each can be won from either side and not by passing, reaches every record, and differs from all the others.
- **Touch:** both ends of every arrow that can be cut on night 10, upright and sideways. Of 112 taps, one did nothing and none cut the wrong arrow. Also double taps that fall through the set list onto an arrow, and quick presses of Undo and Next ending.
- **Keyboard:** a whole game and its plan without a mouse, shortcuts from 16 places that the focus can be left in, modifier keys, and the names that a screen reader is given.
- **Leaving and coming back:** Back during the opponent's turn, during a medley and after a win in another tab. Also a frozen tab, a restart of the browser, and reloading or closing just after a note is made or forgotten. A note was lost only by leaving within 30 ms of the last pick, and a reload then asks first.
- **Load:** all 29 notes of night 10, and quick steps through a plan with live sound. With the processor slowed six times, nights 9 and 10 and the three slowest shuffles never froze for more than 1.4 s.
- **Display:** a light system theme, high contrast, a tablet, and a change to a phone's width while a plan is open.

### Bugs

1. **Holding an arrow key in a plan's list of endings stalls the sound, long after the key is let go.**
   - **Input:** on night 10, cut nothing, finish, and press Show me why. Press an ending, and hold the Down key for three seconds, at 30 repeats a second. That's also how long it takes to run down the 92 endings of shuffle 72520.
   - **Right answer:** the chosen ending's medley plays in time as soon as the key is let go. README.md says that it "plays in place of any other".
   - **What it did:** for 16 to 19 seconds more, the browser made only 0.1 to 0.3 seconds of sound each second, so the medley couldn't play unbroken. That was measured on the audio clock, and not by ear. Closing the plan with Escape doesn't help, since the game's own medley is stalled too. It then recovers by itself. A hold of one second costs about three more, and five clicks a second on Next ending do no harm.

2. **In a light high-contrast theme, the arrows that can be cut are almost invisible.**
   - **Input:** open night 1 or night 10 with forced colors and a light scheme, as a white contrast theme in Windows gives.
   - **Right answer:** every arrow can be seen, since the game can't be played without them.
   - **What it did:** the board turns white and those arrows stay cream, at a contrast of 1.1 to 1. Only the arrows that can't be cut stand out. The goal on your own side's button is unreadable too.

3. **Changing the opponent can change the side that's remembered.**
   - **Input:** press Play as Misty and then Play as Sunny. Open `?shuffle=12&side=misty`, and change only the opponent. Then open `?night=3`, or the bare address.
   - **Right answer:** Sunny's side. README.md says that an address with no side "opens from the side that you last chose". It does, if the opponent is left alone.
   - **What it did:** it opened Misty's side. The reverse happens too: after choosing Misty, open `?night=2&side=sunny` and press Play as Sunny, and the bare address still opens Misty's.

### Also noticed

- On a phone, Hint can seem to do nothing. Scrolling down to its button puts the hint's words above the screen, and "Nothing wins from here unless Misty slips" lights no arrow. That was so on nights 1 and 10, at four sizes.
- H and M did nothing just after choosing an opponent, while that menu still had the focus. M also did nothing with a Russian keyboard layout.
- A note's plan stays open after Forget these. If it's paused, pressing that note's Show me why again goes back to its first ending, but leaves it paused.
- README.md says that about a third of the shuffles have a loop of exactly zero. It's 40,121 of them, or two in five. Its "one in twenty" that are too easy for Misty is right, at 4,774.
