# The Last Song Loop

A jukebox duel, on a web page that synthesizes its own sound. Sunny wants to celebrate and Misty wants to wallow. They steer through linked records until one comes up again, and that loop plays on as a medley, cheerful or heartbroken.

It's written in Stet, whose pages are experimental. It has been tried only in Chromium.

    stet run --watch    # serves it on port 8080, and needs Node 22.15 or later
    stet test           # runs the tests, a few of them in Chromium
    stet prove          # proves the claims
    stet release        # writes the site to site/dist

## How to play

1. **Cut.** Press an arrow to remove it, or cut nothing. Your opponent then has the same choice.
2. **Steer.** The face on a record's label shows who picks the next one.
3. **Loop.** When a record repeats, the page adds up the loop and stars the choice that decided the game. You can go back to that choice, or ask what would have won.

There are ten nights in the set list, and Shuffle deals a new jukebox whose address can be shared. Play either side, against three strengths of opponent or a friend on the same device. Misty's puzzles are Sunny's with every mood and label reversed. Winning a night earns a silver record, or a gold one at full strength with no hint or undo in that game.

Tab and Enter reach the arrows and records. H gives a hint, U undoes, R starts over and M mutes. Awards and settings are kept in the browser, but a reload starts the game in hand again.

## Where the brief was silent

- **A total of exactly zero goes to Misty,** since the brief has only two endings.
- **You cut first,** and every jukebox can be won from there.
- **The choice that made the ending unavoidable** is the earliest one after which the winner could always force a win. That's the loser's last slip, or else the winner's opening cut. If the game was settled before its last turn, so that not even a slip could change it, the list of turns says where.

## The rules, and what's proved

These are proved for every jukebox and every game, in site/src/rules.

- Every record always keeps at least one exit.
- Each patron has one turn to cut, before anything plays, and a cut removes only its own arrow.
- Play follows the arrows that are left, and the label decides who picks. Nobody is ever stuck, and the game ends at the first record that comes up again.
- Only the records inside the final loop count. Sunny wins exactly when their total is more than zero.
- The opponent makes only legal moves. At full strength, it chooses a winning arrow whenever its position has one, and likewise a winning cut.
- The winner had a forced win at every point after the choice that's named as deciding, and no earlier choice is like that. If it's called a slip, then the loser made it, and each move that's offered in its place would have forced a win.

These are only tested.

- The page draws and words those answers correctly, and passes the chosen strength to the opponent.
- The ten nights can be won from either side, and not by passing. A shuffle is checked for that each time that it's dealt, and it's only tested that dealing finds one.
- The turn after which not even a slip could change the winner.
- The notes of the phrases and medleys, and when they start and stop. The synthesizer is run in a browser, but no test hears what it sounds like.
- Undo, awards, addresses, the keyboard and the phone's layout.

## The code

| In site/src | What it has |
|-|-|
| rules/ | The jukebox, the game, perfect play, the opponent and the review of a finished game |
| puzzles/ | The ten nights, and the shuffle |
| music/ | The songs, their arrangements and the synthesizer |
| state/ | The game in hand, the medley and what's saved |
| views/ | The drawing and the panels, each with its styles |

It uses Stet's look, icons, dialog, toasts, tooltips and shortcuts. It leaves out extra/undo, which hides its earlier steps, because the review has to read them all. It leaves out extra/data_table, because the turns are a short numbered list that only makes sense in one order.
