# Reviews

Bugs 1 to 3 below have since been fixed, as have Enter pressed twice, five quick clicks in a dialog,
two tabs that save the chest together, and "Begin a new quilt" with storage full.

## 2027-01-08, second review, at 1a93bc6

One more bug, which loses friends' scores and gives a wrong place. It needs no full storage. The code
hasn't changed since the first review, below, so its two bugs are still open.

### What I tried

I used the built site in Chromium, and looked where the first review didn't.

- 2,500 random clicks, links and reloads in two tabs, with 48 quilts finished and 42 given away. No
  keepsake, friend or guess was lost, and the page logged no error.
- Several links opened at once, and on a slow connection. Links after `index.html` or a query string.
- Storage that's blocked, or cleared during a game. Coming Back to a page that the browser had kept,
  after another tab had played on.
- Holding Enter or Space, and pressing Enter twice. Double and triple presses on five buttons that
  change the screen. Five quick presses on a patch, at six small sizes with 5 to 44 patches.
- Sorting the register, and a scoreboard that gains friends while it's shown.
- A high-contrast theme, Chromium's automatic dark mode, and Arabic and German locales.
- Saved games of 100, 300, 1,000 and 1,944 patches. The last ends in a keepsake, as it should.

### Bug 3. Links that load together lose friends, and the place is then wrong

**Input.** The chest has seed 11, finished with 3-4-5-1-7-0-9-2, which found 5. The game is seed 2027,
with guesses 3 and 4 and gone on. Open each of these in a new tab, as you might from a group's replies:

    #quilt=11&from=Bo&guesses=3-0-5-6-7-8-9-10-4-6
    #quilt=11&from=Cy&guesses=3-4-1-6-7-8-1-4
    #quilt=11&from=Dee&guesses=0-0-0

Either open all three at once, or open them 0.7 s apart on a slow connection. For the first I used
DevTools' `Target.createTarget`. For the second, the server also sent `Cache-Control: no-cache`, and
held its replies until 2.5 s after the first link was opened.

**Right answer.** "You came 2nd of 4.", with Bo first. README.md says that each link's friend joins
the keepsake, and the ticket for challenges says that the scoreboard is true "in whatever order the
links arrive".

**What it did.** It lost one or two friends in 10 runs of 10, each way. In one, all three tabs said
"You came 1st of 2.", with only Dee on the scoreboard, even the tab of Bo's own link. Every link had
left its address, and there was no notice. After a reload the chest said "1st of 2".

The game in play loses them too. With seed 11 as the game, at guesses 3 and 4 and gone on, a friend
was lost in 8 runs of 10 at once, and in all 10 on the slow connection. Without Bo, "To beat" is 5
where it should be 7.

Opening a lost link again adds its friend. On a fast connection, links 0.1 s or more apart lost
nobody. The first review left two tabs that save together for the owner to decide. I count this as a
bug because a person can do it at an ordinary pace, and README.md warns of it only for gifts.

### For the owner to decide

I saw each of these, and none loses anything that's saved.

- **In a high-contrast theme, the register's "Round by round" is nearly blank.** Three of its five
  stitches vanish, in the key too, and "Found when new" looks the same as "Missed when new". The other
  columns still say it in words, and the scoreboard is fine.
- **Chromium's automatic dark mode recolors the small pictures of patches,** in the register and beside
  "borrows its…". Plum turns pink and charcoal nearly white, so a favorite seems not to have the color
  that it lent. The quilt itself keeps its colors.
- **Enter pressed twice skips the answer,** at 0.15 s apart, where a double click doesn't. On "Begin a
  new quilt" it skips "Three to remember", so the first round comes with the heirlooms unseen.
- **"Rows per page" goes away once the register fits on one page.** Choose 50 on a quilt of 30 patches,
  and there's no control to go back to 25.
- **A game in play is slow to reopen at sizes that nobody is likely to reach:** 0.7 s at 300 patches,
  6 s at 1,000, and two minutes at 1,944.

## 2027-01-08, at 5c26c78

Two bugs, which both lose saved work. Each needs two tabs, and storage that was full for a moment.
I found none in the game's own rules, or with one tab.

### What I tried

I used the built site in Chromium, with real clicks, taps and keys.

- Three whole games with reloads, checking each round's patches and the register's counts.
- Links with extreme and malformed seeds, and 19 odd names. Back, Forward, and links that arrive over
  an open question.
- Giving away by keyboard, with double and triple clicks, and with another tab frozen.
- Eight random keepsakes at seven screen sizes: no button moved, and nothing ran off the side. The
  dialogs on the smallest phones, and the saved picture.
- A chest of 500 keepsakes of 103 patches, which opened in 0.5 s, and a scoreboard of 200 friends.
- Full storage, a chest cut short, two tabs saving at once, and a killed browser.

Below, storage is filled with `FILL` from test/chromium.py, and freed by removing the key "filler".
Wait a few seconds after each, since Chromium is slow to pass that much text to another tab.

### Bug 1. A tab stops saving keepsakes, though there's room again

**Input.** The chest has seeds 100 and 101, Bellamy and Alder, each finished with 0, 0, 0. The game
is seed 2027 with 0, 0, 0, before "See the keepsake". Tabs A and B are open.

1. Fill the storage. In A, press "See the keepsake". It says that it couldn't save.
2. Free the storage, and dismiss the notice.
3. In B, give Alder away.
4. In A, press "Begin a new quilt", and play that quilt to its keepsake. Begin another, and reload.

**Right answer.** The chest has the new quilt, Marlowe and Bellamy. README.md says that the page
"saves the game and the chest at the first move that finds room". Without step 3, Marlowe is saved.

**What it did.** A's chest showed all three, and no notice came back. After the reload it had only
Bellamy. Both finished quilts were lost, and the second was played wholly with room to spare.

I saw three more forms of it:

- With the storage left full, give three keepsakes away in B to make room. A's "Begin a new quilt"
  still loses Marlowe.
- In place of step 4, take a challenge in A and guess. It isn't saved, and nothing says so. A reload
  is back at Marlowe's keepsake.
- In place of step 3, press "Begin a new quilt" in B. Then give Alder away in A. It's back after a
  reload, though the ticket says that a keepsake that's given away doesn't come back by itself.

### Bug 2. A tab that once couldn't save overwrites a newer game

**Input.** The game is seed 2027, with guesses 3 and 4 and gone on. Tabs A and B are open.

1. Fill the storage. In A, touch the first patch. It says that it couldn't save.
2. Free the storage.
3. In B, open `#quilt=11&from=Ann&guesses=3-4-5-1-7-0-9-2`, take the challenge, and find five
   newcomers. All of that is saved.
4. Go back to A, and press "Welcome the next baby".

**Right answer.** The challenge survives, with its five guesses and Ann. README.md says that tabs
keep up with each other, and nobody was asked whether to unpick that quilt.

**What it did.** A went on showing the old game, even after a `visibilitychange`. Step 4 put both
tabs at "Nell is born" in seed 2027, and the challenge was gone for good. If B plays on in seed 2027
instead, its saved guesses 3, 4, 3, 0 become 3, 4, 0, which takes back a mistake.

### For the owner to decide

I saw each of these. README.md names the first four, and the last two look deliberate or rare.

- **A killed browser undoes a gift.** Killed a second after Alder was given away, it had Alder again.
- **Two tabs that save the chest together lose one change.** Of two gifts 0 or 20 ms apart, one was
  lost each time. At 100 ms both were kept.
- **A chest whose text is cut short starts again empty.** One missing last character cost every
  keepsake, with no notice. The text is copied to "chest.unread", which a player can't open.
- **With tritanopia, indigo and green are only 0.039 apart** in Oklab, where the covered kinds of
  color blindness get 0.08. With no color vision, sky and lime are the same. "Color names" helps.
- **With storage full, "Begin a new quilt" saves over a keepsake's only copy,** and a reload then
  loses it. The page has said that it couldn't save. Taking a challenge protects that copy.
- **Five quick clicks on "Give it away" or "Not now" in a dialog can spend a guess** on the patch
  that lies behind the button. Two or three are harmless.
