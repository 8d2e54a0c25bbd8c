# The Last Song Loop

This is a puzzle game about looking ahead, on a web page that synthesizes its own sound. Sunny wants to celebrate and Misty wants to wallow. Each may cut one arrow from a jukebox of linked records, and then they steer through it until a record comes up again. That loop plays on as a medley, and its records' moods decide who wins. You can play either side, against three strengths of opponent or a friend on the same device.

Start with [one game](#one-game). After that come [the rules](#the-rules), [what's proved](#whats-proved), [what's only tested](#whats-only-tested) and [the code](#the-code).

## Running it

It's written in Stet, whose pages are experimental, and has been tried only in Chromium.

    stet run --watch       # serves it on port 8080, and needs Node 22.15 or later
    stet test              # runs the tests, a few of them in Chromium
    stet test --scripts    # also plays the built page, and measures its sound and contrast
    stet prove             # proves the claims
    stet release           # writes the site to site/dist

## One game

1. Open `/?night=1&side=sunny` on that server, and see that Opponent is set to Full strength. You are Sunny, so you want a loop that adds up to more than 0.
2. You could press an arrow to cut it, but this time press **Cut nothing**. Misty cuts Almost → No Reply, which is her only cut that wins.
3. Play starts at Cold Coffee, whose mood is −4. The face on a record's label shows who picks the next one. This one has Misty's, and she picks Almost, whose mood is −1.
4. Almost has your face, but only one arrow is left. Press **Cold Coffee**, which has played before, so the game ends.
5. The jukebox says "Misty wins" and "The loop adds up to −5, so the medley is heartbroken." The verdict names the choice that made this unavoidable: "Turn 1: Sunny cut nothing."
6. Press **What would have won?** It says "The way to win was to cut Cold Coffee → Almost or cut Almost → Cold Coffee."

From there, Show me why opens Misty's plan, and Go back to it returns you to that choice. The set list has ten puzzles, called nights, and Shuffle deals a new one.

Tab and Enter reach the arrows and records. H gives a hint, U undoes, R starts over, M mutes and Escape closes a plan. A key that's held acts once, apart from the arrow keys in a plan's list.

## The rules

Your first cut or pass is your *opening*, and the opponent's is its *reply*. The opponent is also called *the page*, to tell it from a friend.

### What must always hold

- Only the records inside the final loop count, and their exact total decides the winner.
- Every record keeps at least one exit.
- At full strength, the opponent chooses a winning move whenever it has one, even if that repeats a reply.
- The opponent doesn't repeat a reply needlessly, and "Last time" names the reply that it really gave the time before.
- A plan leaves out no choice of the loser's, and each of its endings is a legal game that the winner wins.
- Looking at a plan never changes your game, your awards or your notes.
- A note is true of the jukebox that it's shown on, and says nothing of an opening that you haven't finished a game with.

### Puzzles and verdicts

- You cut first, and every jukebox can be won from there. Misty's puzzles are Sunny's with every mood and label reversed.
- A total of exactly zero goes to Misty. No night has such a loop, but two in five shuffles do.
- The Shuffle button passes over the one in twenty that are too easy for Misty, but their addresses still open.
- The verdict stars the deciding choice, which is the earliest after which the winner could always force a win. That's the loser's last slip, or else the winner's opening. If the game was settled before its last turn, so that not even a slip could change it, the list of turns says where.

### Hints and awards

- Beating the page on a night earns a silver record, or a gold one at full strength with no hint or undo in that game. Notes and plans don't count as help.
- Start over works after any move, hint or undo, and gives a new game with no help counted. So you can read the winning cut, start over and win gold with it.
- Advice names at most two winning moves, and lights the arrows of them all.
- A hint brings all of its words onto the screen, with as much of the board as fits, and scrolls only if it must. A double tap on Hint makes no move.

### Addresses, and what's kept

- Once a game has begun, the address names the puzzle and the side, so it gives everyone the same jukebox. One with no side uses your remembered side, and a bare one opens the first night that you haven't won.
- The browser keeps your awards, notes and settings. A reload forgets the opponent's replies, and starts the game in hand again on the same jukebox.
- Start over, Shuffle and a change of night, side or opponent end a game without asking. Picking the side that you have keeps it, and so does picking the night that you're playing, unless its game is over.
- Your remembered side is that of your latest press of Play as, in any tab, even if you already had it. Your remembered opponent is the one that you last changed the menu to. Neither changes the other, and a link changes neither. An open tab keeps its own.

### The opponent's replies

- At every strength, the opponent prefers a reply that it hasn't yet given to that opening, and chooses among those as at any other turn. When none is new, it begins another round, where it can with a different reply from its last.
- A round has every legal reply, except that against a losing opening, full strength goes round only its winning ones.
- A reply counts as soon as it's made, however you came to the opening, and even if the game is then undone or left. Cuts in a plan or in a game with a friend don't count.
- A tab remembers replies separately for each puzzle, side, strength and opening, even after a visit to another puzzle or Forget these.
- While a reply stands, the second line of "Turn by turn" gives the previous reply to that opening, if there was one, as "Last time: Monday → Maybe" or "Last time: no cut".

### Plans

- Every verdict's Show me why opens the winner's plan. It starts just after the deciding choice, or after the loser's actual reply if that choice was the winner's opening.
- A plan has one move wherever the winner chooses, and every legal move wherever the loser does. Each way through it is an ending, so if the last turn decided the game, that game is the only one.
- The plan that's shown has the fewest endings, and then the fewest turns summed over them. Its endings are listed best for the loser first, and then shortest first. Other ties go to a pass, and then by the order of the records.
- The board draws one ending at a time as a what-if, starting with the first, and its medley replaces any other. Two buttons step through the endings, and go round from the last to the first.
- A plan opens playing, and a pause holds from one ending to the next. Your game's medley comes back paused only if you left it so.
- Pressing the board makes no move while a plan is open. Back to my game or Escape closes it. Anything else that acts on the game closes it and then acts, and so does picking the night or side that you have.

### Notes

- When a game against the page finishes, its opening is noted once in "Cuts I've tried". The note says "can win" if you could still force a win after it, and otherwise "loses", whoever won. Undo removes no note, and games with a friend neither add nor show any.
- Each puzzle has its own notes for each side, which the three strengths share. Two tabs keep each other's, and Forget these clears only the list that it's on.
- Notes show before the first cut, in a list and as marks on the arrows and Cut nothing, which can still be chosen. Each losing one has a Show me why, for the plan that starts just after it.

### Sound and contrast

- A medley plays in time, within a second of your last step. A sound that's asked for within 0.15 seconds of the one before waits that long, so a held key runs down a plan's list in silence.
- In a light or dark high-contrast theme, the board is black and keeps its own colors. Every arrow has a contrast of at least 3 to 1, and the words on the sides' buttons have 4.5 to 1.

### Small limits

- After the sound is turned back on, a medley comes in at its next bar.
- Picking the opponent that the menu already shows saves nothing.
- A damaged address opens something else without saying so.
- Shortcuts do nothing while the opponent's menu has the focus.
- In high contrast, the set list may show an award only in words.

## What's proved

**These hold for every jukebox and every game.** Their claims are in site/src/rules.

- Every record keeps at least one exit, and no arrow is listed twice.
- Each side has one turn to pass, or to cut any arrow but a record's last exit, before anything plays. A cut removes only its own arrow, and no move changes a mood or a label.
- Play may follow just the arrows that are left from the latest record, whose label decides who picks. Nobody is ever stuck, and the game ends at the first repeat.
- Only the final loop counts, and Sunny wins exactly when its total is more than zero.
- The opponent makes only legal moves. At full strength, it chooses a winning cut or arrow whenever it has one. With none, it plays on where it can, and leaves you as many ways to slip on the next turn as any move that's new to the round would.
- The opponent repeats a reply within a round only if it has no new one, and twice running only if it has no other, not counting those that would let full strength's win go. A repeat begins another round.
- The deciding choice is the earliest after which the winner could always force a win. If it's called a slip, the loser made it, and exactly the moves that would have won are found. The turn that settled the game is the earliest after which no slip could change the winner.
- Going back to a turn keeps the earlier ones and restores its position. Undo finds the latest turn on which you had a choice.
- A finished game's plan is its winner's. A plan covers every choice of the loser's, and each ending is a legal game that the winner wins. No winning plan from there has fewer endings, or as many and fewer turns. The endings are in order of total and then length.
- Each legal opening that's saved as tried gets one note, and no other gets any. It says "can win" exactly when you could still force a win.
- Turning a jukebox over reverses every mood and label, and keeps every arrow.

**These hold because a shuffle is checked each time that it's dealt,** until one passes.

- Every shuffle can be won from either side, and not by passing.
- One that the Shuffle button picks has at most two winning cuts from either side, and neither is from the first record.

**These hold of the running page,** by Stet's experimental model of one. Their claims are in app.stet and state/turns.stet, and go by the puzzle, side and opponent that are selected at each move.

- Every move that the page makes at full strength keeps a win if it has one.
- No reply needlessly repeats those that are remembered, and only the second turn of a game against the page is remembered as one.
- An award is given only when your side has beaten the page on a night, and gold only at full strength.
- An opening is noted only when a game against the page has finished with it.
- Only a move can add an award or a note. Only a choice of side saves a side, and likewise for an opponent.
- No new sound is asked for while the sound is off.

## What's only tested

- **Drawing and wording.** One game of each night, from each side, is compared with a plain model in whole_game.tests, along with its sounds and its plan. Tests also cover the buttons, hints, undo, addresses, the keyboard, held keys and the phone's layout.
- **Which game is on the board.** Only tests show that it's the selected puzzle, turned over for Misty, and that a change of puzzle, side or opponent restarts it.
- **The puzzles.** The ten nights can be won from either side, and not by passing. Every record can be reached, arrows join only neighbors, and four shuffles are written out to catch a change in dealing.
- **The opponent.** It does move, after hearing each record out. The weaker ones slip, and Tipsy more often. Each reply is remembered once and found again, and "Last time" shows the right one.
- **Awards and notes.** A win earns an award, help makes it silver, and Start over leaves gold open. Awards and notes are kept as given, for just their own puzzle and side, and Forget these clears the right ones.
- **The remembered side and opponent.** They're compared with a plain model in two tabs at once.
- **Plans.** A plan starts at the right turn, and looking at it makes no move and leaves your game and notes alone. test/plans.mjs steps through the largest that any opening leads to, which has 92 endings.
- **Sound.** Tests check the notes, when they start and stop, and that muting stops what's playing or waiting. test/sound.mjs and test/hurry.mjs record the built page on a simulated clock, to check that it's audible, in time and unclipped. Nothing judges the balance of the mix.
- **High contrast.** test/contrast.mjs measures pictures of nights 1 and 10 in Chromium's emulated themes.

No proof rules out a panic, or says that dealing ends. Two checks take minutes, so they're run by hand. After a change to dealing, run slow/every_shuffle.stet, which deals all 99,999 shuffles. After a change to the sound, run slow/held_key.mjs on a quiet machine, to time it on the real clock.

## The code

| In site/src | What it has |
|-|-|
| rules/ | The game, perfect play, the opponent, the review, plans and notes |
| puzzles/ | The ten nights, and the shuffle |
| music/ | The songs, their arrangements and the synthesizer |
| state/ | What the running page knows, and what it saves |
| views/ | The drawing, the panels and the shortcuts |

In state/, play.stet holds the game in hand. Every move goes through turns.stet, and all else that a person does to the game goes through commands.stet. stage.stet decides what the jukebox shows and plays. The page tests share their steps in steps.tests, and the scripts share theirs in test/support/page.mjs.

It uses Stet's look, icons, dialog, toasts, tooltips and shortcuts. It leaves out extra/undo, which hides the earlier steps that the review has to read, and extra/data_table, because its lists make sense in only one order. The endings aren't in extra/tree_view, because they're ordered by total and not by branch, or in widgets/tabs, because the board isn't a panel of theirs.
