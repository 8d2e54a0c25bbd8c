# The Last Song Loop

A jukebox duel, on a web page that synthesizes its own sound. Sunny wants to celebrate and Misty wants to wallow. They steer through linked records until one comes up again, and that loop plays on as a medley, cheerful or heartbroken.

It's written in Stet, whose pages are experimental. It has been tried only in Chromium.

    stet run --watch       # serves it on port 8080, and needs Node 22.15 or later
    stet test              # runs the tests, a few of them in Chromium
    stet test --scripts    # also plays the built page, and measures its sound and contrast
    stet prove             # proves the claims
    stet release           # writes the site to site/dist

## How to play

1. **Cut.** Press an arrow to remove it, or cut nothing. Your opponent then has the same choice.
2. **Steer.** The face on a record's label shows who picks the next one.
3. **Loop.** When a record repeats, the page adds up the loop and stars the choice that decided the game. You can go back to that choice, ask what would have won, or be shown the winner's plan.

There are ten nights in the set list, and Shuffle deals a new jukebox whose address can be shared. Play either side, against three strengths of opponent or a friend on the same device. Misty's puzzles are Sunny's with every mood and label reversed. Winning a night earns a silver record, or a gold one at full strength with no hint or undo in that game.

Tab and Enter reach the arrows and records. H gives a hint, U undoes, R starts over, M mutes and Escape closes a plan. Awards, notes and settings are kept in the browser, but a reload starts the game in hand again.

## Rules beyond the brief

- **A total of exactly zero goes to Misty,** since the brief has only two endings. No night has such a loop, but two in five of the shuffles do.
- **You cut first,** and every jukebox can be won from there.
- **The choice that made the ending unavoidable** is the earliest one after which the winner could always force a win. That's the loser's last slip, or else the winner's opening cut. If the game was settled before its last turn, so that not even a slip could change it, the list of turns says where.
- **An address names the puzzle and the side,** once a game has begun, so it gives everyone the same jukebox. One with no side opens from your remembered side, and a bare one opens the first night that you haven't won.
- **Your remembered side is that of your latest press of Play as,** in any tab, even if you already had that side. Such a press keeps the game in hand. Your remembered opponent is the one that you last changed the menu to. Choosing one never changes the other, and nor does a link. A tab that's open keeps its own seats.
- **Picking the night that you're playing** keeps its game, unless that's over.
- **A hint counts only against the game that it's given in.** You can read the winning cut, start over and win gold with it.
- **A hint brings all of its words onto the screen,** with as much of the board as fits. If both were in view already, nothing moves. A double tap on Hint makes no move.
- **Start over works once a game has had any move, hint or undo,** and gives a new game with no help counted. So whenever help counts against your game, you can start over and still win gold.
- **An unfinished game isn't kept.** A reload starts it again, on the same jukebox. Start over, Shuffle and a change of night or seats also end it without asking.
- **Advice names at most two winning moves,** and lights the arrows of them all.
- **However you got to a medley, it plays in time,** within a second of your last step. A sound that's asked for within 0.15 seconds of the one before waits that long, so a key that's held in a plan runs down the list in silence.
- **In a high-contrast theme, light or dark, the board is black** and keeps its own colors. Every arrow has a contrast of at least 3 to 1 with it, and the words on the sides' buttons have 4.5 to 1.
- **A shuffle that's too easy for Misty isn't dealt afresh.** That's about one in twenty. The Shuffle button passes over it, but its address still opens.

### Trying an opening again

A reply is the opponent's cut or pass.

- **At every strength, the opponent prefers a reply that it hasn't yet given to that opening.** When it has no new one to give, it begins another round, and where it can, not with the reply that it gave last.
- **Full strength never gives up a win for the sake of a new reply,** since the brief says that it wins whenever it can. So against a losing opening it goes round just its winning replies, and repeats itself if there's only one. Otherwise a round has every legal reply, as it always does for Tipsy and A regular.
- **Within a round, it chooses as it does at any other turn,** from the replies that are left.
- **A reply counts as soon as it's made,** even if that game is then undone or left unfinished, and however you came back to the opening. Cuts in a plan, or in a game with a friend, don't count.
- **Each night and each shuffle remembers separately for each side, strength and opening.** This belongs to one tab. It outlasts a visit to another puzzle, and Forget these, but a reload clears it.
- **If the opening has had a reply before, the second line of "Turn by turn" gives the latest earlier one,** as "Last time: Monday → Maybe" or "Last time: no cut". That stays the same for as long as this game's reply stands.

Two things must always hold: the opponent doesn't repeat a reply needlessly, and "Last time" names the reply that it really gave the time before.

### Show me why

Every verdict has this button, which opens the winner's plan.

- **A plan starts just after the deciding turn.** If that was the winner's opening, it starts after the loser's actual cut or pass.
- **It has one move wherever the winner chooses, and every legal move wherever the loser does.** Each way through it is an ending. If the deciding turn was the last, that game is the only ending.
- **The plan that's shown has the fewest endings,** and of those, the fewest turns summed over its endings. The ending whose total is best for the loser is listed first, and for equal totals, the shorter. Other ties go to a pass, and then by the order of the records.
- **One ending is chosen at a time,** starting with the first. The board draws it as a what-if, and its medley plays in place of any other. Two buttons under the board step through the endings, and go round from the last to the first.
- **A plan has a pause of its own.** It opens playing, and a pause holds from one ending to the next. Your game's medley comes back paused only if you left it so.
- **Pressing the board makes no move while a plan is open.** Back to my game or Escape closes it. Anything else that acts on the game closes it and then acts as usual, and so does picking the night or the side that you already have.

### Cuts I've tried

- **When a game against the page finishes, its opening is noted, once.** The note says "can win" if you could still force a win after that cut or pass, and otherwise "loses", whoever won. An unfinished game adds no note, and Undo removes none. Games with a friend neither add nor show any.
- **Each night and each shuffle has its own notes for each side,** shared by the three strengths. They outlast a reload, and two tabs keep each other's. Forget these clears only the list that it's on.
- **Notes show before the first cut,** in a list and as marks on the arrows and on Cut nothing, which can still be chosen. Each losing one has its own Show me why, for the plan that starts just after it.
- **Notes and plans aren't help,** so gold can still be won after reading them.

### What must always hold of them

- A plan leaves out no choice of the loser's, and each of its endings is a legal game that the winner wins.
- Looking at a plan never changes your game, your awards or your notes.
- A note is always true of the jukebox that it's shown on, and says nothing of an opening that you haven't finished a game with.

## The rules, and what's proved

These are proved for every jukebox and every game, in site/src/rules.

- Every record always keeps at least one exit, and no arrow is listed twice.
- Each patron has one turn to cut, before anything plays. They may pass, or cut any arrow that isn't its record's last exit. A cut removes only its own arrow, and no move changes a mood or a label.
- Play may follow any arrow that's left from the latest record, and no other, and the label decides who picks. Nobody is ever stuck, and the game ends at the first record that comes up again.
- Only the records inside the final loop count. Sunny wins exactly when their total is more than zero.
- The opponent makes only legal moves. At full strength, it chooses a winning arrow whenever its position has one, and likewise a winning cut.
- When full strength has no win, it plays on where it can, and leaves you the most ways to slip on the very next turn. For a reply, that means the most of any that's still new to the round.
- The opponent repeats a reply within a round only if it has no new one, and twice running only if it has no other. Full strength doesn't count replies that would let a win go. A repeat begins another round.
- After the deciding choice, the winner could force a win at every point, and no earlier choice is like that. If it's called a slip, then the loser made it, and the moves that would have won are all found, and no others.
- After the turn that settled the game, not even a slip could change the winner, and no earlier turn is like that.
- Going back to a turn keeps the earlier turns, and restores the position just as it was. Undo goes back to the latest turn on which you had a choice.
- A plan has one move wherever the winner chooses, and every legal move wherever the loser does. Its list of endings leaves out no choice of the loser's, and each is a legal game that the winner wins.
- No winning plan from the same position has fewer endings, or as many and fewer turns. The endings are listed best for the loser first, and then shortest first.
- A finished game's plan is its winner's. That it starts at the right turn is only tested.
- Each opening that's saved as tried gets just one note, if it's legal, and no other opening gets any. A note says "can win" exactly when you could still force a win.
- Turning a jukebox over reverses every mood and label, and keeps every arrow. That Misty is the one who gets it turned over is only tested.

These are proved about the page as it runs, in app.stet and state/play.stet. They rest on Stet's experimental model of a page.

- Every move that the page makes for the full-strength opponent keeps a win if it has one. That it does move is only tested.
- No reply is a needless repeat of those that the page remembers, and only the second turn of a game against the page is remembered as a reply. What "Last time" shows is only tested.
- No new sound is asked for while the sound is off. That turning it off stops what's already playing, or waiting to start, is only tested.
- An award is given only when your side has beaten the page on one of the nights, and a gold one only at full strength. That a win does earn one, and that a hint or an undo makes it silver, are only tested.
- An opening is noted only when a game against the page has finished with it.
- Only a move can add an award or a note. That looking at a plan makes no move, and leaves your game and your notes alone, is only tested.

Those proofs leave two gaps, which only tests cover.

- **Which game it was.** They go by the puzzle, side and opponent that are selected when a move is made. It isn't proved that the board holds that puzzle, or that changing any of them restarts the game.
- **What's kept.** They say when an award, a note or a reply may be added, and stop there. It isn't proved that each is then kept as it was given, and found again for just its own puzzle and side, and a reply for its own strength and opening. Nor is it proved that a reply is remembered just once, or what Forget these clears.

A shuffle is checked each time that it's dealt, and dealing goes on until one passes. It's proved that those checks ensure the following.

- Every shuffle can be won from either side, and not by passing.
- One that the Shuffle button picks has at most two winning cuts from either side, and neither is an arrow from the first record.

No proof rules out a panic, or says that dealing ends. slow/every_shuffle.stet deals all 99,999 shuffles. It takes minutes, so it isn't among the tests, and should be run after any change to dealing.

These are only tested.

- The page draws and words the rules' answers correctly, and its buttons pass them the right move, turn or player. One game of each night, from each side, is compared with a plain model of the rules, along with its labels, its phrases, the first bar of its medley and its plan.
- The ten nights can be won from either side, and not by passing.
- Every record of a puzzle can be reached, and arrows join only neighbors. Four shuffles are written out, to catch a change in what an address deals.
- The weaker opponents do slip, and the tipsy one more often. Over a whole round they give the same replies, so there only the order differs.
- The notes of the phrases and medleys, and when they start and stop. The opponent hears each record out before it picks.
- The sound itself. test/sound.mjs records the built page in Chromium, on a simulated clock. All 19 phrases, the snip and one medley of each kind can be heard and don't clip. It also checks the tunes of a few bars, and that a medley keeps time and falls silent when it's paused. Nothing judges the balance of the mix.
- That a medley plays in time after a flurry of presses. test/hurry.mjs checks its beat on the simulated clock, and how much work the browser was given. slow/held_key.mjs times it on the real clock. That takes minutes and a quiet machine, so it isn't among the tests, and should be run after any change to the sound.
- Choosing an ending, its medley, closing a plan, and the notes' marks. test/plans.mjs steps through a plan of 92 endings on the built page. No opening of any night or shuffle led to more, in a search of them all.
- High contrast. test/contrast.mjs measures the arrows and words in pictures of nights 1 and 10, in Chromium's emulated light and dark themes.
- The remembered side and opponent, which are compared with a plain model in two tabs at once. The compiler checks only that nothing but a choice of side saves a side, and likewise for an opponent.
- That you can always start over and win gold.
- Hints, undo, addresses, the keyboard and the phone's layout. A key that's held acts once, apart from the arrow keys in a plan's list.

## The code

| In site/src | What it has |
|-|-|
| rules/ | The jukebox, the game, perfect play, the opponent and its rounds of replies, the review of a finished game, plans and notes |
| puzzles/ | The ten nights, and the shuffle |
| music/ | The songs, their arrangements and the synthesizer |
| state/ | The game in hand, the plan that's open, the medley, the replies given in this tab and what's saved |
| views/ | The drawing and the panels, each with its styles |

It uses Stet's look, icons, dialog, toasts, tooltips and shortcuts. It leaves out extra/undo, which hides its earlier steps, because the review has to read them all. It leaves out extra/data_table, because the turns, the endings and the notes are lists that only make sense in one order. The endings are radio buttons. They aren't in extra/tree_view, because they're ordered by total and not by branch, or in widgets/tabs, because the board that they change isn't a panel of theirs.
