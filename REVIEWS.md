# Reviews

## 2027-01-09, at 2521dd3

Two small bugs. Neither loses a portrait or a blink, and I found none in the rules or in Shuffle.

### Bugs

1. **After a crash of the browser, the bare address opens a crown that already has a portrait.**
   - Input: in a new Chromium profile, open `/` and win crown 1 by the 4th place. A second or two
     later, kill the browser with SIGKILL. Start it again on that profile, and open `/`.
   - Right answer: No. 2, The Quarrel, as after quitting normally. README.md says that portraits
     outlast a crash, and the owner has settled that the bare address opens the visitor's first crown
     with no portrait.
   - What it did: it opened No. 1, First Light, and stayed there, though the album said "1 portrait,
     3 stars". With crowns 1 and 2 won and one blink made on crown 3, it opened No. 2, so that the
     half-made crown looked lost. A reload then gave No. 3 with its blink. It happened in all seven
     tries, one of them with the kill 20 seconds after the last blink.
2. **Some control codes stay in a title.** This one only affects how it looks.
   - Input: `?from=WWWWWWW&flock=BOG&to=BWWWWWO&title=a%7Fb%C2%92c`, or any title with U+007F, U+0085
     or U+0092 inside it. The last is what a wrongly decoded curly apostrophe becomes.
   - Right answer: the title "a b c". README.md says "Control codes become spaces."
   - What it did: it kept the codes, and the saved picture draws them as empty boxes. The file still
     opens. U+0001 does become a space.

### For the owner to decide

README.md allows each of these, but a player could mind.

- **Shuffle can come to a ring that's half made, and start it afresh.** Make one blink, by the 1st
  place, on `?from=WWWWWWW&flock=BBOO&to=BWWWWWO`. Win the same link with `flock=BOBO`, and press
  Shuffle. It opens BOOB with no blinks, though that's BBOO's ring. BBOO keeps its blink, as a separate
  crown. The ticket says both that a half-made crown's blinks come back, and that the same ring begun
  from another flier isn't another order.
- **Saved text that can't be read empties the album, with no way back from the page.** With the last
  three characters cut from the studio's saved text, its portrait was gone. After the next blink, the
  old text was only under a key that ends in `.unread`.

### What I tried

All but the last of these used the built site in Chromium, with real key, mouse and touch events.

- 22 random studio crowns against a separate model of the rules: every blink, par, count of crowns and
  shuffle agreed, as did the three that had no other order. So did eight hints on crown 12.
- 120 shuffles of crown 6 gave all nine other rings that can make it, from 9 to 21 times each.
- Shuffle by keyboard, by touch at 320 by 568, during a scramble, and with the worker missing. Double
  clicks and double taps on the portrait's buttons. Game keys under the dialogs and during a link's test.
- Two tabs on one crown, Back to a cached page, and full storage.
- Malformed links, numbers out of range, and titles with markup, `&#+%`, emoji and Hindi.
- Thirty quick edits to a flock of seven, whose list came 0.6 s after the last. An album of 300
  portraits paused the page for 1.1 s as it opened. The README's slowest shuffle took 1.5 s.
- By `stet eval`, every wild crown from 13 to 100,000 takes at least three blinks.

Not tried: any other browser, a real phone, a screen reader, or how it sounds.
