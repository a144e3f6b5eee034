# Reviews

## 2027-01-09, of f8d7eab

Two small bugs. I found no wrong verdict, forecast or sum, no panic, and no loss but those that README.md
gives as limits.

**Tried,** in Chromium, by mouse, touch and keys, at widths from 320 to 1920 pixels:
- Odd names, with a reload after each: emoji, Hindi, quotes, control characters and hundreds of accents.
  Also Hebrew names, and in the ledger, names that look like numbers or dates.
- A double press on buying, turning loose, starting over, saving a name and closing dialogs.
- Two tabs, where one renames or turns loose a chair that the other is asking about or pairing.
- A save that's cut short or out of range, a full store, a killed browser and a ledger of 1,700 sales.
- Outside the page, 18,000 trials and forecasts of chairs from herds of up to 600 pairings. The feet's
  loads added up, and each forecast agreed with the trial after its care. With ten such chairs in the
  yard, prospects opened within half a second.

### Bugs

**1. On a wide screen, the ledger cuts names off, and can hide a parent altogether.**
- Input: in a window 1366 pixels wide, with seed 4, rename Bramble to "Madame Récamière" and Bodger to
  "Lord Creaksworth". Find the first a mate, choose the second, pick for the Colonel and pair them. Two
  days later, sell the foal to Miss Pim, and open the ledger.
- Right answer: Parents reads "Madame Récamière and Lord Creaksworth". README.md says that the ledger keeps
  those names, and that long names fit. The ticket lets a name be shortened only on a tag or under a small
  picture, and a sold chair has no card to show it whole.
- What it did: "Madame Récamière and …", with nothing more on hovering. It's cut at 1024 and 1920 pixels
  too, and at 1024 a chair's own name of "Madame Récamière" is. It's whole at 768 and below, and in the save.

**2. After a two-legged chair falls, the advice gives four cures, and none can work.**
- Input: with seed 366, find Tuffet a mate on day 1, choose Bramble, and pick nothing. Clover has one leg
  at each end. Two days later, seat Miss Pim on it.
- Right answer: advice that could help, which is more legs. README.md says that a chair with two feet
  always falls, and the floor plan on the same screen says "Two feet can't surround a weight".
- What it did: "Breed for feet that are farther apart: a bigger seat, splayed legs, paws or runners." I
  gave that chair the biggest seat and the most splay, then with paws, and then with a runner. It still
  fell before she sat down. A player who follows the advice spends days and crowns for nothing.

### For the owner to decide

- **A full store is mentioned only once.** The page says "Your changes couldn't be saved on this device".
  Once that's dismissed, later moves fail to save with no word, and a reload lost a foal and two days. The
  store can also fill sooner than README.md says: with much-bred chairs, it held 1,273 sales and not 1,800.
- **A killed browser loses play,** as README.md says. Killed on day 21, just after 20 quick days, it came
  back on day 8, with no word.
- **A pasted name can be invisible, or pass for another.** A zero-width space (U+200B) is taken as a whole
  name, and "Nan" followed by one is taken while Nan is in the yard, so a part "from Nan" could be from
  either. A name that begins with U+202E reverses the words after it, so that an offer of 30 crowns reads
  "Sell snworc 03 rof cba".
- **On a phone, the ledger's sales have no labels.** One reads "1, Miss Pim, Bramble, chair, wild, 30", an
  item to a line, and nothing says that 1 is the day or 30 the crowns.
- **Two waiting customers can share a name,** since visitors' names repeat after 77 and nobody leaves.
  With customers 33 and 110 put in the queue, a birth says "It would suit Nurse Fenn, with no care." twice.

### What's called proved

Two slips, planted in a copy, passed the proofs of the files that they affect. One had "Pick for them"
overlook half of the foals that suit. The other left out of the prospects any chair that needs two coats.
README.md called both jobs proved, and now says which part is only tested.

## 2027-01-09, second review, of e850414

Three small bugs: one false statement, and two things that are out of sight on a phone. I found no wrong
verdict, odds or sum, no panic and no lost save. The code hasn't changed, so the bugs above still stand.

**Tried,** on the released site in Chromium, where the first review hadn't looked:
- Three games of over 100 days, played through the page by following the prospects: 455 births and 35
  sales. Each chair sold after just the care that was forecast, and the crowns added up throughout.
- 5,600 random presses, with keys and renames, in two tabs at once, at a desktop's size and a phone's.
- Holding Enter down on pairing, selling, buying, turning loose and starting over. A double press or tap
  where closing a dialog uncovers Buy or Polish. Escape while typing a name with a Japanese input method.
- Going back to the page, or waking it, after another tab has played. Also storage that's blocked, and
  two unreadable saves in a row, both of which were kept.
- Dark mode, forced colors, short screens and a phone on its side.
- Reaching every row in the list of parts, by keys and by scrolling, for bred chairs of up to 69 parts.

### Bugs

**1. Prospects say "It will take more than one pairing, or a mutation" when one pairing would do.**
- Input: with any seed, sell Bramble to Miss Pim, turn Nan and Dowel loose, and press Next day. Open
  Mr. Heron's prospects.
- Right answer: that two of the dealer's breeds could have a foal that suits, or at least not that it
  can't be done. README.md says that "you're told which of the dealer's breeds would help", and that
  prospects list those that "could have a foal that does".
- What it did: it named no breed, and gave that sentence. With the 52 crowns in hand, I bought a Common
  Windsor and a Tavern Stilt. That same day, his prospects listed the two with "4 of 32 would suit".
- It also came up unsought, for Keeper Bracken, in one of the three games, with nine chairs in the yard.
  An Oaken Ox and a Highland Stag have 2 foals of 32 that suit him. A player who believes the sentence
  breeds blind instead.
- The ticket for prospects (1fe7ff2) asked for these words whenever no breed helps by itself or with a
  chair in the yard. So the page does as it was told, and the cure may need the owner's word.

**2. On a phone, the floor plan hides the whole head of a customer who sprawls.**
- Input: in a window of 390 by 844 pixels, seat Perpetua Quill on a Chapel Settle, and let her settle.
- Right answer: the sitter can be seen. The trial is the game's main picture, and her face is part of it.
- What it did: her head and hat are wholly behind "Kilos on each foot", so she's a body that ends at the
  shoulders. Professor Grubb, on a bred bench, was the same.

**3. On a short screen, a birth opens at its end, with the foal's name out of sight.**
- Input: in a window of 390 by 664 pixels, about what a phone's browser leaves, and with seed 4, find
  Bramble a mate. Choose Bodger, pick for the Colonel and pair them.
- Right answer: it opens at "Say hello to Clover", which is the only place where it names the foal.
- What it did: its first whole line is "seat 46 cm high.", and you have to scroll up for the name. The
  name is also hidden at 360 by 640, 844 by 390 and 1280 by 560, but not at 390 by 844 or 1366 by 650.

### For the owner to decide

- **Hard customers can fill the queue for a long time.** README.md says that nobody leaves, and promises
  nothing of how soon each can be suited. For 64 of the first 200 visitors, no unmutated foal of any two
  breeds would do, and five of the first six are among them. My player, which paired at random when the
  prospects had nothing, made 12 sales in its best game's first 34 days, and 2 in the next 69. Parson
  Stork, a villager, was still waiting at the end of all three games.
- **A large save that can't be read stops all saving.** With one of 3.4 MB that was cut short, the page
  said that it couldn't save, and a reload lost the moves since, even after "Start a new shop". README.md
  says that the next move replaces such a save. One of 2.4 MB was replaced and kept, so this takes both
  damage and about a thousand sales.
- **A second press on Close can buy a chair,** if the browser doesn't count the two as a double click. At
  1280 by 600, closing the Colonel's prospects over the dealer's cart uncovers "Buy for 35 crowns", and a
  separate click 0.2 s later bought a Nodder. A true double click or double tap was ignored.
