# A Crown of Butterflies

Butterflies in the Amazon sip turtles' tears for the salt. In this one-button puzzle, you blink the
drinkers off a turtle's eyes and set off a scramble for the seven perches on its head. Time your
blinks to the circling flock, make the crown that's wanted, and earn a riverbank portrait.

## Running it

The game is a web page written in Stet, whose pages are experimental. It needs Node 22.15 or later
to build, and has been tried only in Chromium.

    stet run --watch     # serves it at http://127.0.0.1:8080
    stet test            # runs the tests, a few of them in Chromium
    stet test --scripts  # also runs test/, which drives the built site in Chromium
    stet prove           # proves the claims
    stet release         # writes the site to site/dist

## Your first crown

1. Open <http://127.0.0.1:8080/?crown=1>. The sketch marked Wanted has a blue butterfly at the left
   eye and an orange one at the right.
2. If the flock is circling, press **Hold**.
3. Press **Next pair** until the blue and the orange fliers glow. The page says "The flock is
   holding still, with the Morpho and Julia closest."
4. Press **Blink**. Each takes its favorite eye, and your portrait comes up with three stars. It
   says "Crowned in 1 blink. It can't be done in fewer."

**Next crown** leads on from there, and `?` lists the keys.

## What is proved, and what is only tested

These are proved, for every crown and every flock:

- **A perch holds at most one butterfly,** since its type has room for no more. A blink always ends,
  with every perch filled.
- **The flock's total never changes,** nor does the number of each species. The two drinkers take
  the places of the two fliers that came in, and the rest keep their order.
- **A butterfly displaces only a shyer one, which then tries its remaining preferences in order.**
  One that's turned away does the same, and a shyer one never turns it away. The new crown is just
  what those tries leave, and a perch above the eyes never goes to a shyer butterfly. No two species
  have the same order of perches.
- **Every requested crown comes from a sequence of blinks that the page has tested.**
- A game is always just where the player's blinks lead, and Undo takes back the last of them. A
  half-made crown that's put aside comes back with the same blinks.
- The search finds the fewest blinks, and calls a game hopeless just when no blinks can finish it. A
  hint has the true number of blinks left, and its blink brings the crown one nearer.
- The par of a wild, studio or shuffled crown is the fewest blinks. A wild crown's is at most six.
- A portrait is earned just when the turtle wears the wanted crown, and counts the blinks that made
  it. Par earns three stars, and up to two blinks more earn two. It goes into the album under its
  own crown, so a studio crown's never takes a number.
- **Gathering the saves into the album loses no portrait or better score,** whatever their order and
  whichever version saved them. It makes none up, and moves no portrait or blinks to another crown.
  A portrait, with its title, is replaced only by a better score.
- The studio lists just the other crowns that blinks can make, each once and in the order given
  below. A filter lets through just the crowns that meet all its parts.
- A link is read just when it spells two crowns and a flock of three to seven. Its crown is accepted
  just when the studio would list it, and the request is then for that very riverbank and crown.
- **A shuffle changes only the order of the fliers,** keeps the first one first, and never gives the
  ring that it came from. If any other order can make the crown, Shuffle finds one.

The proofs take each species' boldness, letter and order of perches on trust, and the limits on a
studio flock too. Tests spell those out. That the two fliers who come in are in the flock is checked
on every blink. A blink is proved to finish without an error, as is a series that's too short to
overflow the stack. The other proofs say only that an answer is right if one comes, so the search
isn't proved to finish or to be quick. It could fail on a flock of more than 17, but the page has
none larger than 7.

These are only tested:

- The page gives the rules the right crown, game and pair, and shows their answers. That takes in
  all that it draws and says, its keys, links and titles, and which crown it opens.
- Saves reach the browser under the right crown, write over no other crown or score, and come back.
  Tests try reloads, crashes, full storage, two tabs at once and the text of earlier versions.
- Each commission's par is the fewest blinks, and wild crowns 13 to 40 take at least three. Crowns 1
  to 100, 1,000 and 1,000,000,000 always come out the same.
- Every search answers within ten seconds on a stalled connection, and a slow one stays in its
  worker.
- Shuffle starts from the portrait's own crown and leaves it alone, and every ring that can make the
  crown comes up. Nothing checks that they come up equally often.
- The request, the turtle and the buttons are in view from 320 by 568, or 560 by 320, as are a
  portrait's four buttons. Down to 320 by 180, its picture is at least 150 pixels wide, and all of
  it can be scrolled to. The studio and Shuffle work by keyboard and by touch, on a phone too.
- The sound doesn't break the game. Nothing checks how it sounds.

Speed was only measured by hand. The largest riverbank found, PWWYYYO with the flock GGBBOPO, lists
its 929 crowns in about a second, and never paused the page for as long as 0.1 s. Shuffle usually
takes about 0.1 s. The slowest one found, BPWBOGY from GWWYOGB with the flock YPOBGYG, took up to 2
s.

## The page's rules

The page also has to keep these. The owner has ruled on those marked *(settled)*.

### Playing

- The button, the picture and Space all blink, and a key that's held down blinks once. The two
  butterflies at the eyes, and never any higher up, change places with the two glowing fliers, which
  are the closest to the turtle's nose. A sketch shows what a blink would make right now.
- Every species likes one eye best, and then ranks the five perches above, as the field guide shows.
  The loser of an eye climbs, and may bump others. Between equals, the one that's sitting stays. One
  that runs out of favorites takes the eye that's still open.
- During a scramble the flock waits, and another blink is ignored. A blink counts, and is saved,
  once its scramble is over.
- The flock begins held on a device that asks for less motion.
- Undo and Hint cost nothing, and the page says as soon as a crown can't be made any more. Undo
  doesn't take back Start over *(settled)*.
- There are twelve commissions, in any order, and then wild crowns without end. `?crown=37` is the
  same crown for everyone. Wild crowns stay as they are, and that one takes three blinks or more is
  only tested *(settled)*.
- The bare address opens each visitor's own first crown with no portrait *(settled)*. So does Next
  crown after a studio crown, or after 1,000,000,000, which is the highest that a link can name.

### The album and its saves

- The album has each crown's best portrait in this browser, under the title that first earned that
  score. The portrait that's shown on winning has that attempt's own score and title. Any portrait
  can be saved as an SVG file, and in a small window it opens on its picture.
- A half-made crown keeps its blinks until it's finished or they're taken back, and Play again takes
  them up. Two tabs on one crown follow each other.
- **A portrait that was earned while the browser could save is never lost or made worse, whatever
  another tab does. Playing or shuffling one crown never changes another's portrait or blinks,**
  even at the same instant.
- **Everything that an earlier version saved still opens.** So does what a tab with that version
  goes on to save, though that tab doesn't see today's saves. Text that can't be read counts as
  empty *(settled)*.
- If a blink or a portrait can't be saved, the page says so once, and keeps everything until it's
  closed. Once there's room, its next save keeps all that it and other tabs have earned. Its unsaved
  blinks give way to any that another tab has since saved on that crown. Sound has a notice of its
  own.
- Blinks and portraits outlast a crash, and come back a moment after the page opens. If the page had
  picked a crown that turns out to be won, it moves to the first with no portrait. It never does so
  once the player has blinked or chosen a crown, nor for a crown that another tab has only just won,
  unless that tab has an earlier version.

### The studio

- The studio opens on the start of the crown being played, and closing it leaves the game as it was.
  Any species can go on any perch, or in any place of a flock of three to seven. A new flier is a
  White at the end, and Remove a flier takes the last. Edits last until a different crown is begun.
- Its list has the lowest par first, and ties go perch by perch from the left eye, shyer species
  first. Filters narrow it by par, symmetry and perches, and last until the studio is closed. While
  the list is being worked out, the studio takes edits and offers nothing from an earlier riverbank.
- A studio crown plays as any other does, and the higher its par, the later in the day it's set. Its
  hint or warning comes when its search is over, and is never for an earlier position.
- Its title is plain text, trimmed, and "Studio Crown" if empty. It's cut to 24 characters as a
  reader sees them, so an emoji is one. Control codes below U+0020 become spaces, and a long title
  is written smaller on its portrait.
- The album has a section for studio crowns that are won or half made, and counts them in its
  totals. A half-made one has the title that it was last blinked under, unless it has a portrait to
  show instead.
- A link is written `?from=WYWYWYW&flock=BWGBGB&to=YGBBYGY&title=Blue%20Moon`, with a capital for
  each color and an optional title. If `from`, `flock` or `to` is there, `crown` is ignored. Two
  studio crowns are the same just when those three are, and none is ever a numbered crown.
- No crown is shown while a link is being tested. A link that's malformed, or whose crown the studio
  wouldn't list, opens as the bare address does. It stays in the address, to be mended, and a notice
  says what's wrong until it's dismissed.
- Every crown has Copy link, which shows the link if the browser won't copy it.
- On a working connection, a studio crown never freezes the page, since its searches run in a
  worker. If the worker's script fails, or hasn't come in six seconds, the page searches by itself
  and pauses. Later searches don't wait again, and go back to the worker once it loads. A search
  that's only slow is never given up.

### Shuffle

- Every portrait has Shuffle beside Play again. It picks at random among the other rings of the same
  fliers that can make the same crown from the same start. Each is as likely as the next, even if it
  has been played. The same ring begun from a different flier isn't another order.
- The result is a studio crown, even if it came from a numbered one. It takes the portrait's title,
  and has its own link, portrait and blinks, which come back if it's half made.
- Shuffle writes a ring with shyer fliers as early as they can be. A link that writes that ring from
  another flier is a separate crown, with its own blinks and portrait *(settled)*.
- The portrait stays open during the search, and leaving it calls the shuffle off. If there's no
  other order, the page says so and nothing changes.

## Known limits

- Some control codes, such as U+007F and U+0092, stay in a title and are drawn as boxes.
- A right-to-left title has its closing "!" at the wrong end. Joined emoji are drawn very small on a
  portrait, and a title of only a zero-width space is blank.
- With dark high-contrast colors, Sound can hardly be seen, and the boldness dots are all empty.
- A crown and its shuffles look the same in the album.

## The code

It's all in site/src, where x.tests has the tests of x.stet. Start with scramble, game and moves.

| For | Files |
|-|-|
| The rules, with no vars or views | species, scramble, riverbank, request, game, design, portrait, album |
| Making and solving crowns | commissions, wild, search, outlook, catalog, shuffle, proofs/ |
| Positions, flights and sentences | layout, dance, words |
| The game on the screen | play, moves, motion, hints, status_line, overlay, chimes |
| Which crown is played | link, opening, choosing, trial, recovery |
| Today's saves | keepsake, saves |
| Earlier versions' saves | old_forms, old_saves, old_tabs |
| The worker | background |
| The views | app, stage, controls, notebook, field_guide, portrait_dialog, gallery, help, sharing, held_keys |
| The studio | workbench, studio, listing, picker |
| The drawings | turtle, butterfly, scenery, crowned_head, painting |

A type that says `is Json` is in players' browsers, so its form can't change. Any other is free to.

The page uses Stet's look, icons, dialog, menus, shortcuts, tooltips and toasts. Toasts are only for
links and failed saves, since other messages last just as long as the position that they're about.
It leaves out these parts:

- extra/undo is left out because the game's claim has to cover every position that Undo brings back.
- extra/data_table is left out because the studio's list is a grid of sketches in one order.
- extra/sortable is left out because a flier is set in its place and never moved.
- storage.records is left out because it loads and saves a moment late. The first crown would have
  to wait, and the browser might ask before a tab is closed.
