# Reviews

## 2027-01-09, at 2521dd3

Two small bugs. Neither loses a portrait or a blink, and I found none in the rules or in Shuffle.

### Bugs

1. **After a crash of the browser, the bare address opens a crown that already has a portrait.**
   - Input: in a new Chromium profile, open `/` and win crown 1 by the 4th place. A second or two
     later, kill the browser with SIGKILL. Start it again on that profile, and open `/`.
   - Right answer: No. 2, The Quarrel, as after quitting normally. README.md says that portraits
     outlast a crash, and the owner has settled that the bare address opens the visitor's first crown
     with no portrait.
   - What it did: it opened No. 1, First Light, and stayed there, though the album said "1 portrait,
     3 stars". With crowns 1 and 2 won and one blink made on crown 3, it opened No. 2, so that the
     half-made crown looked lost. A reload then gave No. 3 with its blink. It happened in all seven
     tries, one of them with the kill 20 seconds after the last blink.
2. **Some control codes stay in a title.** This one only affects how it looks.
   - Input: `?from=WWWWWWW&flock=BOG&to=BWWWWWO&title=a%7Fb%C2%92c`, or any title with U+007F, U+0085
     or U+0092 inside it. The last is what a wrongly decoded curly apostrophe becomes.
   - Right answer: the title "a b c". README.md says "Control codes become spaces."
   - What it did: it kept the codes, and the saved picture draws them as empty boxes. The file still
     opens. U+0001 does become a space.

### For the owner to decide

README.md allows each of these, but a player could mind.

- **Shuffle can come to a ring that's half made, and start it afresh.** Make one blink, by the 1st
  place, on `?from=WWWWWWW&flock=BBOO&to=BWWWWWO`. Win the same link with `flock=BOBO`, and press
  Shuffle. It opens BOOB with no blinks, though that's BBOO's ring. BBOO keeps its blink, as a separate
  crown. The ticket says both that a half-made crown's blinks come back, and that the same ring begun
  from another flier isn't another order.
- **Saved text that can't be read empties the album, with no way back from the page.** With the last
  three characters cut from the studio's saved text, its portrait was gone. After the next blink, the
  old text was only under a key that ends in `.unread`.

### What I tried

All but the last of these used the built site in Chromium, with real key, mouse and touch events.

- 22 random studio crowns against a separate model of the rules: every blink, par, count of crowns and
  shuffle agreed, as did the three that had no other order. So did eight hints on crown 12.
- 120 shuffles of crown 6 gave all nine other rings that can make it, from 9 to 21 times each.
- Shuffle by keyboard, by touch at 320 by 568, during a scramble, and with the worker missing. Double
  clicks and double taps on the portrait's buttons. Game keys under the dialogs and during a link's test.
- Two tabs on one crown, Back to a cached page, and full storage.
- Malformed links, numbers out of range, and titles with markup, `&#+%`, emoji and Hindi.
- Thirty quick edits to a flock of seven, whose list came 0.6 s after the last. An album of 300
  portraits paused the page for 1.1 s as it opened. The README's slowest shuffle took 1.5 s.
- By `stet eval`, every wild crown from 13 to 100,000 takes at least three blinks.

Not tried: any other browser, a real phone, a screen reader, or how it sounds.

## 2027-01-09, a second review, at 881c20a

Six bugs. The first two lose portraits, but both need two tabs and rare luck. The rest are small. I
found none in the rules, the studio's list or Shuffle. The code is as it was for the review above.

### Bugs

1. **Once a save has failed and another tab has saved, the first tab's later portraits are lost.**
   - Input: open `?crown=1`, and fill the site's localStorage with a key of your own. Win by the 4th
     place, and dismiss the notice. Remove that key, so that there's room again. In a second tab, win
     `?crown=2` by the 4th place, and close it. In the first tab, win crown 3 (4th, 4th) and crown 4
     (6th, 4th, 3rd), and reload.
   - Right answer: the album has crowns 2, 3 and 4 at least, since the browser could save when each was
     won. Without the second tab, the same steps keep crowns 1, 3 and 4.
   - What it did: the first tab showed crowns 1, 3 and 4, and gave no new notice. After the reload the
     album had only crown 2. It happened in both tries, and in one more that ended with a restart.
2. **Of two portraits that are won in two windows at the same instant, one is lost.** It took a timer
   to do this, and a person would hardly ever hit it.
   - Input: with the flocks held, open `?from=WWWWWWW&flock=BOG&to=BWWWWWO&title=A` in one window and
     `?from=WWWWWWW&flock=BOP&to=BWWWWWO&title=C` in another. Have a timer press Blink in both at once.
   - Right answer: two portraits. README.md says "Playing one crown never changes another's portrait or
     blinks", and gallery.tests expects both in the simulated browser.
   - What it did: each window presented its portrait, with no notice, but the album had only one, after
     a restart too. That was so in all 7 tries whose saves fell within 3 ms of each other, and in none
     of the 12 whose saves were 13 ms or more apart.
3. **In a small or zoomed window, the portrait has no picture.**
   - Input: win crown 1, with the window at 427 by 240, which is 1280 by 720 zoomed to 300%.
   - Right answer: the picture is there. README.md says that a small window "may have to be scrolled".
   - What it did: it showed only the sentence and the four buttons. The picture is 0 pixels wide, as it
     is at 540 by 270. At 500 by 320 it's 44 wide.
4. **The notice that nothing can be saved comes four times.**
   - Input: block cookies and site data. Blink on crown 3, win it, blink on a studio crown, and press
     Sound, dismissing the notice each time.
   - Right answer: one notice. README.md says that "the page says so once".
   - What it did: it came back after each of the four. On a phone it covers Blink until it's dismissed.
5. **With dark high-contrast colors, Sound can hardly be seen, and the field guide's boldness is blank.**
   - Input: open `?crown=11` with Chromium emulating `forced-colors: active` and a dark scheme.
   - Right answer: Sound is as plain as the buttons beside it, and a Morpho has six filled dots.
   - What it did: while the sound is on, its button is dark brown on black. Every species has six empty
     dots, so only the guide's order says which is bolder.
6. **Some titles are drawn badly.** Add each as the title of `?from=WWWWWWW&flock=BOG&to=BWWWWWO`, and
   win by the 1st place.
   - Input: `יום הולדת שמח 2027!`, or an Arabic title that ends in `!`. The mark belongs at the title's
     end, on the left. It's drawn on the right, before the first word, in the heading and the portrait.
   - Input: five family emoji (👨‍👩‍👧‍👦). README.md counts that as five characters, and shrinks only a long
     title. They're drawn at size 14 in place of 46, too small to make out, in a seventh of the frame.

### For the owner to decide

- **A stalled connection can shut the player out of the game.** Win Trio, open `?crown=1`, and have the
  server take the request for the worker's script and never answer. Choose Trio in the album, and press
  Play again. "Testing this crown by blinks…" was still there after two minutes, and neither Escape nor
  a click outside closes it. Once the server dropped the request, the page went on by itself, as
  README.md says. Should it give up waiting, or have a way out?

### What I tried

All of it used the built site in Chromium.

- Three earlier versions (1e804ae, 974c410 and 2e5c2af), each left open in a tab and still played after
  today's took its place. Every portrait and blink reached today's version.
- Kills of the browser with studio and shuffled crowns half made, after Undo and Start over, and just
  after a win. A crashed tab, a tab frozen in a scramble, and site data cleared during play.
- Crown 11's studio list against a separate model: all 374 crowns came in order, by scrolling at four
  sizes, and by Tab and Shift+Tab. Turning the screen and editing the flock partway down the list.
- Par, hints and warnings against that model on crowns 11 and 12 and on 22 wild crowns. The longest
  pause after a blink was 0.24 s.
- Five minutes of random presses in two tabs, which earned 14 portraits, lost none and raised no error.
- Double clicks and taps in the album, the studio and the help. Keys after each dialog closes, with
  Ctrl, Alt or capitals, and Escape in a menu or dialog that's inside another.
- All twelve commissions and four long titles at nine sizes, dark mode, and a large default font.
- Titles with bad percent codes, invisible characters, Cyrillic and 1,200 combining marks.

Not tried: any other browser, a real phone, a screen reader, or how it sounds.
