# Reviews

## 2027-01-09, of f8d7eab

Two small bugs. I found no wrong verdict, forecast or sum, no panic, and no loss but those that README.md
gives as limits.

**Tried,** in Chromium, by mouse, touch and keys, at widths from 320 to 1920 pixels:
- Odd names, with a reload after each: emoji, Hindi, quotes, control characters and hundreds of accents.
  Also Hebrew names, and in the ledger, names that look like numbers or dates.
- A double press on buying, turning loose, starting over, saving a name and closing dialogs.
- Two tabs, where one renames or turns loose a chair that the other is asking about or pairing.
- A save that's cut short or out of range, a full store, a killed browser and a ledger of 1,700 sales.
- Outside the page, 18,000 trials and forecasts of chairs from herds of up to 600 pairings. The feet's
  loads added up, and each forecast agreed with the trial after its care. With ten such chairs in the
  yard, prospects opened within half a second.

### Bugs

**1. On a wide screen, the ledger cuts names off, and can hide a parent altogether.**
- Input: in a window 1366 pixels wide, with seed 4, rename Bramble to "Madame Récamière" and Bodger to
  "Lord Creaksworth". Find the first a mate, choose the second, pick for the Colonel and pair them. Two
  days later, sell the foal to Miss Pim, and open the ledger.
- Right answer: Parents reads "Madame Récamière and Lord Creaksworth". README.md says that the ledger keeps
  those names, and that long names fit. The ticket lets a name be shortened only on a tag or under a small
  picture, and a sold chair has no card to show it whole.
- What it did: "Madame Récamière and …", with nothing more on hovering. It's cut at 1024 and 1920 pixels
  too, and at 1024 a chair's own name of "Madame Récamière" is. It's whole at 768 and below, and in the save.

**2. After a two-legged chair falls, the advice gives four cures, and none can work.**
- Input: with seed 366, find Tuffet a mate on day 1, choose Bramble, and pick nothing. Clover has one leg
  at each end. Two days later, seat Miss Pim on it.
- Right answer: advice that could help, which is more legs. README.md says that a chair with two feet
  always falls, and the floor plan on the same screen says "Two feet can't surround a weight".
- What it did: "Breed for feet that are farther apart: a bigger seat, splayed legs, paws or runners." I
  gave that chair the biggest seat and the most splay, then with paws, and then with a runner. It still
  fell before she sat down. A player who follows the advice spends days and crowns for nothing.

### For the owner to decide

- **A full store is mentioned only once.** The page says "Your changes couldn't be saved on this device".
  Once that's dismissed, later moves fail to save with no word, and a reload lost a foal and two days. The
  store can also fill sooner than README.md says: with much-bred chairs, it held 1,273 sales and not 1,800.
- **A killed browser loses play,** as README.md says. Killed on day 21, just after 20 quick days, it came
  back on day 8, with no word.
- **A pasted name can be invisible, or pass for another.** A zero-width space (U+200B) is taken as a whole
  name, and "Nan" followed by one is taken while Nan is in the yard, so a part "from Nan" could be from
  either. A name that begins with U+202E reverses the words after it, so that an offer of 30 crowns reads
  "Sell snworc 03 rof cba".
- **On a phone, the ledger's sales have no labels.** One reads "1, Miss Pim, Bramble, chair, wild, 30", an
  item to a line, and nothing says that 1 is the day or 30 the crowns.
- **Two waiting customers can share a name,** since visitors' names repeat after 77 and nobody leaves.
  With customers 33 and 110 put in the queue, a birth says "It would suit Nurse Fenn, with no care." twice.

### What's called proved

Two slips, planted in a copy, passed the proofs of the files that they affect. One had "Pick for them"
overlook half of the foals that suit. The other left out of the prospects any chair that needs two coats.
README.md called both jobs proved, and now says which part is only tested.
