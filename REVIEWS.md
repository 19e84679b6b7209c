# Reviews

## 2027-01-08, at 5c26c78

Two bugs, which both lose saved work. Each needs two tabs, and storage that was full for a moment.
I found none in the game's own rules, or with one tab.

### What I tried

I used the built site in Chromium, with real clicks, taps and keys.

- Three whole games with reloads, checking each round's patches and the register's counts.
- Links with extreme and malformed seeds, and 19 odd names. Back, Forward, and links that arrive over
  an open question.
- Giving away by keyboard, with double and triple clicks, and with another tab frozen.
- Eight random keepsakes at seven screen sizes: no button moved, and nothing ran off the side. The
  dialogs on the smallest phones, and the saved picture.
- A chest of 500 keepsakes of 103 patches, which opened in 0.5 s, and a scoreboard of 200 friends.
- Full storage, a chest cut short, two tabs saving at once, and a killed browser.

Below, storage is filled with `FILL` from test/chromium.py, and freed by removing the key "filler".
Wait a few seconds after each, since Chromium is slow to pass that much text to another tab.

### Bug 1. A tab stops saving keepsakes, though there's room again

**Input.** The chest has seeds 100 and 101, Bellamy and Alder, each finished with 0, 0, 0. The game
is seed 2027 with 0, 0, 0, before "See the keepsake". Tabs A and B are open.

1. Fill the storage. In A, press "See the keepsake". It says that it couldn't save.
2. Free the storage, and dismiss the notice.
3. In B, give Alder away.
4. In A, press "Begin a new quilt", and play that quilt to its keepsake. Begin another, and reload.

**Right answer.** The chest has the new quilt, Marlowe and Bellamy. README.md says that the page
"saves the game and the chest at the first move that finds room". Without step 3, Marlowe is saved.

**What it did.** A's chest showed all three, and no notice came back. After the reload it had only
Bellamy. Both finished quilts were lost, and the second was played wholly with room to spare.

I saw three more forms of it:

- With the storage left full, give three keepsakes away in B to make room. A's "Begin a new quilt"
  still loses Marlowe.
- In place of step 4, take a challenge in A and guess. It isn't saved, and nothing says so. A reload
  is back at Marlowe's keepsake.
- In place of step 3, press "Begin a new quilt" in B. Then give Alder away in A. It's back after a
  reload, though the ticket says that a keepsake that's given away doesn't come back by itself.

### Bug 2. A tab that once couldn't save overwrites a newer game

**Input.** The game is seed 2027, with guesses 3 and 4 and gone on. Tabs A and B are open.

1. Fill the storage. In A, touch the first patch. It says that it couldn't save.
2. Free the storage.
3. In B, open `#quilt=11&from=Ann&guesses=3-4-5-1-7-0-9-2`, take the challenge, and find five
   newcomers. All of that is saved.
4. Go back to A, and press "Welcome the next baby".

**Right answer.** The challenge survives, with its five guesses and Ann. README.md says that tabs
keep up with each other, and nobody was asked whether to unpick that quilt.

**What it did.** A went on showing the old game, even after a `visibilitychange`. Step 4 put both
tabs at "Nell is born" in seed 2027, and the challenge was gone for good. If B plays on in seed 2027
instead, its saved guesses 3, 4, 3, 0 become 3, 4, 0, which takes back a mistake.

### For the owner to decide

I saw each of these. README.md names the first four, and the last two look deliberate or rare.

- **A killed browser undoes a gift.** Killed a second after Alder was given away, it had Alder again.
- **Two tabs that save the chest together lose one change.** Of two gifts 0 or 20 ms apart, one was
  lost each time. At 100 ms both were kept.
- **A chest whose text is cut short starts again empty.** One missing last character cost every
  keepsake, with no notice. The text is copied to "chest.unread", which a player can't open.
- **With tritanopia, indigo and green are only 0.039 apart** in Oklab, where the covered kinds of
  color blindness get 0.08. With no color vision, sky and lime are the same. "Color names" helps.
- **With storage full, "Begin a new quilt" saves over a keepsake's only copy,** and a reload then
  loses it. The page has said that it couldn't save. Taking a challenge protects that copy.
- **Five quick clicks on "Give it away" or "Not now" in a dialog can spend a guess** on the patch
  that lies behind the button. Two or three are harmless.
