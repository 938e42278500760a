# A Crown of Butterflies

Butterflies in the Amazon sip turtles' tears for the salt. In this one-button puzzle, you blink the
drinkers off a turtle's eyes and set off a scramble for the seven perches on its head. Time your
blinks to the circling flock, make the crown that's wanted, and earn a riverbank portrait.

    stet run --watch     # serves it at http://127.0.0.1:8080
    stet test            # runs the tests, a few of them in Chromium
    stet test --scripts  # also runs test/, which drives the built site in Chromium
    stet prove           # proves the claims
    stet release         # writes the site to site/dist

It's written in Stet, whose pages are experimental. It needs Node 22.15 or later to build, and has
been tried only in Chromium.

## What the owner has settled

- Wild crowns stay as they are. That one takes at least three blinks is only tested.
- Undo doesn't take back Start over.
- The bare address stays each visitor's own: it opens their first crown with no portrait.
- A ring that a link writes from another flier is a separate crown from the one that Shuffle writes,
  with its own blinks and portrait.
- Saved text that can't be read counts as empty.

## How to play

- **Blink** with the button, the picture or Space. The two butterflies at the eyes join the flock,
  and the two glowing fliers come in. A sketch shows the crown that a blink would make right now.
- Each flier heads for its favorite eye. If both want the same one, the loser climbs, and may bump
  others as it goes. The field guide gives each species' boldness and its order of perches.
- **Hold** and **Next pair** take the hurry out of it. **Undo** and **Hint** cost nothing, and the
  page tells you as soon as a crown can't be made any more. Press `?` for the keys.
- Par, the fewest blinks possible, earns three stars, and up to two blinks more earn two.
- There are twelve commissions, in any order, and then wild crowns without end. `?crown=37` is the
  same crown for everyone. The album keeps your best portraits in this browser, and each can be
  saved as an SVG file.
- A crown that's half made keeps its blinks until you finish it or take them back. You can try
  another, reload or carry on in another tab. Blinks and portraits outlast a crash of the browser.

## Saving

- **A portrait that was earned while the browser could save is never lost or made worse, whatever
  another tab does.** Nor does playing one crown cost another its blinks, even at the same instant.
- **Every portrait and half-made crown that an earlier version saved still opens.** So does what a
  tab with that version goes on to save, though such a tab doesn't see what today's version saves.
- If the browser can't save a blink or a portrait, the page says so once, and keeps everything until
  it's closed. Once there's room, the tab's next save keeps all that it has earned, and all that other
  tabs have. Of two portraits of one crown, the better score stays. Blinks that couldn't be saved give
  way to any that another tab has saved on that crown since.
- After a crash, the latest saves come back a moment after the page opens. If the page had picked a
  crown that turns out to be won, it moves to the first with no portrait. It never does that once the
  player has blinked or chosen a crown, nor for a crown that another tab has only just won, unless
  that tab has an earlier version.

## The studio

- **The riverbank.** The studio opens on the start of the crown being played. Any species can go on
  any perch or in any place of a flock of three to seven. Edits last until another crown is begun,
  and closing the studio leaves the game as it was.
- **The list** has just the other crowns that blinks can make from there, each once, and each par is
  the fewest blinks. Lowest par comes first, and ties go perch by perch from the left eye, shyer
  species first. It can be narrowed by par, symmetry and the species on any perches. While it's
  being worked out, the studio takes edits and offers nothing from an earlier riverbank.
- **A studio crown** plays as any other does, and on a working connection never freezes the page. Its
  title is plain text, trimmed, cut to 24 characters, and "Studio Crown" if empty. Next crown goes to
  the first numbered crown with no portrait.
- **If the search's script can't be loaded,** or hasn't come in six seconds, the page makes its
  searches itself, and pauses for them. Later searches don't wait again, and go back to the worker
  once it has loaded. A search that's only slow is never given up. Either way, no crown is asked for
  until the page has made it by blinks.
- **Its link** is `?from=WYWYWYW&flock=BWGBGB&to=YGBBYGY&title=Blue%20Moon`, with the title optional
  and a capital for each color. If `from`, `flock` or `to` is there, `crown` is ignored. No link asks
  for a crown that the page hasn't made by blinks: one that's malformed, or whose crown the studio
  wouldn't list, says which and opens as the bare address does. Every crown has Copy link, which
  shows the link if the browser won't copy it.
- **The album** has a section for studio crowns that have a portrait or are half made, and counts
  them in its totals. Two are the same just when `from`, `flock` and `to` are, and none is ever a
  numbered crown. A portrait has the title under which its best score was first earned. Playing one
  crown never changes another's portrait or blinks.

## Shuffle

- Every portrait has Shuffle beside Play again. It begins a crown with the same starting crown, the
  same wanted crown and the same fliers, flying in another order. The first flier stays first.
- **A shuffle changes only the order of the fliers, and never gives the ring that it was shuffled
  from.** The same ring begun from a different flier isn't another order.
- The order is picked at random from those in which blinks can make the crown, since every requested
  crown has to be one that the page has made. Its par is its own fewest blinks. If there's no such
  order, the page says so, and the portrait stays open with nothing changed.
- A shuffled crown is a studio crown, even when it comes from a numbered one. It takes the portrait's
  title, and has its own link, blinks and portrait. If it's half made, its blinks come back.
- **Shuffling, and playing what comes of it, never changes the portrait or the blinks of the crown
  that was shuffled.**

## The rules that it keeps

These are proved, for every crown and every flock:

- **A perch holds at most one butterfly,** since its type has room for no more. A blink always comes
  to an end, with every perch filled.
- **The flock's total never changes.** No blink or undo changes how many are flying, or how many of
  each species there are in all. The two drinkers take the places of the two fliers that came in,
  and the rest of the flock keeps its order.
- **A butterfly displaces only a shyer one, which then tries its remaining preferences in order.**
  One that's turned away does the same, and a shyer one never turns it away. The crown after a blink
  is just what those tries leave.
- **Every requested crown comes from a sequence of blinks that the page has tested.** A request can
  be made only by playing its blinks, and asks for the crown that they lead to.
- A perch above the eyes never goes to a shyer butterfly. So when one holds a bolder butterfly than
  is wanted, no blinks can make that crown.
- **The search gives up only on a crown that can't be made,** and otherwise finds the fewest blinks.
  So a game is judged hopeless just when no blinks can finish it. A hint has the true number of
  blinks left, and its blink brings the crown one nearer.
- A wild crown's par is the fewest blinks that make it, and is at most six.
- No two species have the same order of perches.
- A game is always just where the player's blinks lead, and Undo takes back the last of them.
- A portrait is earned just when the turtle wears the wanted crown, and counts the blinks that made
  it. Par earns three stars, and up to two blinks more earn two. Adding a portrait to the album never
  loses a portrait or a better score, and leaves every other crown's alone.
- A numbered crown's portrait goes into the album under its own number, and never among the studio's.
  A studio crown's portrait never goes in under a number.
- A half-made crown that's put aside comes back with the same blinks, and putting it aside leaves
  every other crown's alone.
- **The studio lists just the other crowns that can be made from its riverbank,** each once and in
  the order given above, and each par is the fewest blinks. A filter lets through just the crowns
  that meet all its parts.
- **A link's crown is accepted just when the studio would list it.** The request is then for that
  very riverbank and crown, has been made by blinks, and has the fewest as its par. `from`, `flock`
  and `to` are read just when they spell two crowns and a flock of three to seven.
- A studio crown is known by its riverbank and its wanted crown. Saving a portrait or blinks under one
  changes no other's, and a portrait, with its title, is replaced only by a better score.
- **A shuffle changes only the order of the fliers,** keeps the first one first, and never gives the
  ring that it was shuffled from. Its crown has been made by blinks, and has the fewest as its par.
  If any other order can make the crown, Shuffle finds one.
- Joining an earlier version's album to today's loses no portrait or better score, makes none up, and
  moves none to another number.
- **Gathering what was saved loses no portrait or better score,** whatever order it's read in. It
  makes none up, and moves no portrait or blinks to another crown.

Where those proofs stop:

- They're about the rules, and say little of the page. That it gives them the right crown, game and
  pair, and then shows and saves their answers, is only tested. So it's only tested that the page
  saves a crown's blinks, or a studio crown's portrait, under the crown that's being played, and that
  Shuffle starts from the portrait's own crown and leaves that one's portrait and blinks alone. That
  no save writes over another crown's, or over another score, is only tested too.
- They take the game's settings on trust: each species' boldness, letter and order of perches, and
  that a studio flock has three to seven fliers. Tests spell those out.
- A blink is proved to finish without an error. So is a series of blinks, unless it's long enough to
  overflow the stack. The other proofs say only that an answer is right if one comes. In particular,
  the search isn't proved to finish, or to be quick. It could fail on a flock of more than 17, but the
  page has none larger than 7.
- That the two fliers who come in are in the flock is checked on every blink.

These are only tested, too:

- That each of the twelve commissions' par is the fewest blinks. A test runs the proved search on all
  twelve.
- That a number always gives the same crown. Tests pin crowns 1 to 100, 1,000 and 1,000,000,000, and
  open two of them in the page itself.
- That a wild crown takes at least three blinks, which is tested for numbers 13 to 40.
- That blinks and portraits reach the browser's storage and come back, after a reload, a crash or a
  failed save, and when two tabs save at once. Scripts try the crash and the two tabs in Chromium.
- That every search answers within ten seconds on a stalled connection, and that a slow one stays in
  its worker.
- That the request, the turtle and the buttons are all in view, at about a hundred sizes of window
  from 320 by 568, or 560 by 320. A smaller one may have to be scrolled.
- That what earlier versions saved still opens.
- That Shuffle takes the portrait's title, and that every ring that can make the crown comes up. No
  proof or test checks that they come up equally often.
- Which crown the bare address and Next crown open, after a crash too.
- That a portrait's picture is at least 150 pixels wide, and that all of it and its four buttons can be
  scrolled to, at about thirty sizes from 320 by 180.
- That a portrait's four buttons are in view, at about fifty sizes from 320 by 568, or 560 by 320, and
  that Shuffle works by keyboard or by touch.
- Finding a link's parts in the address, writing links, and tidying titles.
- That the studio never shows an earlier riverbank's list, nor a studio crown an earlier position's
  hint or warning, and that the studio can be used by keyboard or by touch, on a phone too.
- That the two glowing fliers are the closest to the turtle's nose, and are the two that come in.
- All that the page draws and says, the animation, the buttons and the keys.

That a studio crown never freezes the page was measured by hand. Its searches run in a worker. The
largest riverbank that could be found, PWWYYYO with the flock GGBBOPO, lists its 929 crowns in about
a second, and the page's longest pause was under 0.1 s. Shuffle searches there too, one order at a
time, and usually takes about 0.1 s. The slowest crown that could be found, BPWBOGY from GWWYOGB with
the flock YPOBGYG, can be made in only 12 of its 180 rings, and took up to 2 s in eight tries.

The sound is tested only for not breaking the game. Nothing checks how it sounds.

## Where the brief was silent

- The two nearest drinkers are the two at the eyes, so a blink never lifts a butterfly from higher up.
- Every species likes one eye best, and then ranks the five perches above. One that runs out of
  favorites takes the eye that's still open. Between equals, the one that's sitting stays.
- The flock waits while a scramble plays out, and another blink in that time is ignored. A blink
  counts, and is saved, once its scramble is over.
- Holding a key down makes just one blink.
- Play again takes up a replay that was left half made. Two tabs on one crown follow each other.
- If the browser can't save the choice of Sound, that has a notice of its own.
- In a window that's too small for all of a portrait, it opens on the picture.
- The flock begins held for anyone whose device asks for less motion.
- A link can name crowns up to 1,000,000,000. After that one comes the first that has no portrait.
- A new flier is a White at the end of the flock, and Remove a flier takes the last. The studio's
  filters last until it's closed. Beginning the same crown again keeps its edits.
- A title's characters are counted as a reader sees them, so an emoji is one. Control codes below
  U+0020 become spaces. A long title is written smaller on its portrait.
- The portrait that's shown on winning is of that attempt, with its own score and title, and the album
  has the best. A half-made studio crown has the title that it was last played under. If it has a
  portrait too, the album shows that, and Play again takes up the blinks.
- No crown is shown while a link is being tested. A bad link stays in the address, so that it can be
  mended, and its notice stays until it's dismissed.
- A studio crown's hint or warning comes when its search is over, which can take a moment.
- Each ring that Shuffle can offer is as likely as the next, even one that has been played before. It
  always writes a ring the same way, with shyer fliers as early as they can be.
- The portrait stays open while Shuffle is searching, and leaving it calls the shuffle off.
- The higher a studio crown's par, the later in the day it's set.

## Known limits

- Some control codes, such as U+007F and U+0092, stay in a title and are drawn as boxes.
- A right-to-left title has its closing "!" at the wrong end. Joined emoji are drawn very small on a
  portrait, and a title of only a zero-width space is blank.
- With dark high-contrast colors, Sound can hardly be seen, and the boldness dots are all empty.
- A crown and its shuffles look the same in the album.

## The code

It's all in site/src.

| For | Files |
|-|-|
| The rules, with no vars or views | species, scramble, riverbank, request, game, album, unfinished, design, studio_album, keepsake |
| Making and solving crowns | commissions, wild, search, outlook, catalog, shuffle |
| Why the searches miss nothing | proofs/search, proofs/survey, proofs/shuffle |
| Positions, flights and sentences | layout, dance, words |
| The state, storage, the address, the worker and the sound | play, workbench, saves, link, background, chimes |
| The views | app, stage, controls, notebook, field_guide, painting, gallery, help, sharing |
| The studio's views | studio, listing, picker |
| The drawings | turtle, butterfly, scenery |

It uses Stet's look, icons, dialog, menus, shortcuts, tooltips and toasts. Toasts are only for links and
failed saves, since every other message is about the current position and should last just as long,
which a status line does. It leaves out extra/undo, since the game's claim has to cover every position
that Undo can bring back, and so they're kept in its own type. It leaves out extra/data_table, since the
studio's list is a grid of sketches in one order, and extra/sortable, since a flier is set in its place
and never moved. It leaves out storage.records, which loads after the page has opened and saves a moment
late, so that the first crown would have to wait, and the browser might ask before a tab is closed.
