# A Small Herd of Chairs

This is a game about breeding furniture. Living chairs graze behind your shop, and twelve villagers have
nothing to sit on. You breed, oil and polish the herd until each of them has a chair that fits, stands,
keeps quiet and likes them. After that, visitors keep coming.

## Starting it

The game is a web page, and it's saved in your browser. It's written in Stet, whose pages are experimental,
and it has been tried only in Chromium. Run these commands from the project's top.

    stet run --watch    # serves it at http://127.0.0.1:8080
    stet test           # runs the tests, many of which need Chromium
    stet prove          # proves the claims
    stet release        # writes the site to site/dist

## A first sale and a first foal

These steps work in any new shop. If you've played before, first press **Start a new shop** in the Ledger.

1. Choose **Miss Pim** in the queue, and she tries Bramble. You see her weight run down to the floor, and you
   would see any creak or fall. You can wind the sitting back, and walk round it.
2. She says "Nothing bothered me at all. I'll take it!" Press **Sell Bramble for 30 crowns**, and then
   **Wave them off**. You have 50 crowns, and 1 of 12 villagers is seated.
3. Press **Prospects** beside Young Alfie, who wants three legs. Tuffet would suit him, but a chair that's
   sold takes its bloodline with it. So choose **Tuffet and Bodger**, of whose foals "16 of 32 would suit".
4. The mate dialog opens with Tuffet's hind legs picked. Press **Pair them for 3 crowns**, and say hello to
   Clover. Its other pieces and its mutations differ from shop to shop, so it may or may not suit him.
5. Press **Into the yard**, and then **Next day** twice. It's day 3, you have 51 crowns, and Mr. Heron has
   joined the queue. Clover is grown, so choose **Young Alfie** and then **Clover** to see what he thinks.

From there, choose any chair in the yard to rename it, see where each part came from or find it a mate. The
dealer sells wild bloodlines, and the ledger has a picture of each villager you've seated.

## The rules

Each group has its known limits beside its rules.

### Days and the yard

- Each night brings 2 crowns, refills the oil, the wax and the queue, and ages and rests every chair. A
  stray comes if there are fewer than two chairs, so a shop can't get stuck.
- The yard holds at most ten chairs. You can buy any breed if you have the room and the crowns, and you can
  turn any chair loose.
- While they last, oil goes on any dry joint, and polish on any chair that has under three coats. Both last
  for good. Oil eases only its own joint, and polish wins over a chair whose temper doesn't suit the sitter.

### Breeding

- Any two grown and rested chairs can be paired, if there's room. A foal is born with no oil or polish.
- Every foal is one connected frame: each part grows from the seat or from a part that can hold it, and
  following those leads to the seat.
- A foal has five **pieces**, which are its seat, forelegs, hind legs, back and arms. Each comes whole from
  one parent, and may then mutate. For 3 crowns a piece, you can **pick** which parent gives it.
- A part that's the same as its parent's bears that parent's name, and one that differs is **marked** with
  how. Marks are given at birth, and a chair keeps them.
- A part that the parent didn't have is marked as sprouted, and has no other mark. A seat that's over 14 cm
  wider than its parent's "forgot to stop growing sideways", and one that gained less "grew wider".
- A row of several legs can fuse into one. That accounts for up to 12 mm more girth and 6 degrees more
  splay, and the leg is marked with any other difference.
- Legs that fuse lose what grew on them, even if the row was picked, and there's no refund. The birth counts
  the rungs, side rungs, paws and runners that the parent's row lost. A side rung belongs to the row that it
  grew from, and a part that sprouts in the same birth changes no count.

### Standing and falling

- A chair tips whenever the combined weight of chair and sitter falls outside its feet. A weight exactly on
  their edge stands. Sitters lift their heels, so all of their weight is on the chair.
- The shortest leg sets a chair's height. Longer legs bend at the knee, which strains them.
- Both tips of every runner are feet, whatever legs the chair has. A leg that doesn't stand on a runner has
  its own foot, which is its paw if it has one. A paw on a leg that does is off the floor, and bears nothing.
  A rocker rocks in the yard, but holds still for a trial.
- A chair with two feet always falls, and the only advice is then more legs, even if it has a runner. After
  any other fall, the advice leaves out runners if the chair has any, and paws if every leg has a paw or
  stands on a runner.

### Strain

- A joint creaks when its strain passes 100%. Strain follows rules of thumb about load, leverage and girth,
  and isn't engineering.
- A rung or a side rung eases both of its legs, and at each instant takes its load from whichever gives it
  more. So its strain doesn't depend on which of them it grew from.
- What a runner's tip bears strains the nearest leg that stands on that runner. At each instant, a runner
  with a leg at both ends is strained by whichever tip bears more, and one with only its hind leg by both
  together. So no runner bears less than its heavier tip.

### Customers

- A customer makes an offer just when the chair never tipped or creaked, its seat is within 45 mm of their
  best height, it's wide enough, its back is tall enough, it has what they **wish** for, and it takes to them.
- They name every gripe that they have. If they refuse a seat as too high or too low, they give its height
  and the range that they asked for.
- A waiting customer buys any grown chair that they make an offer for, and pays that offer. The ledger
  records the sale, and just that customer and that chair leave.
- Customers wait for ever, so hard ones can fill the queue for a long time. For 64 of the first 200 visitors,
  no unmutated foal of any two breeds would do.
- Visitors' names repeat after 77, so two waiting customers can share one.

### Forecasts

A chair **would suit** a customer if, once grown, it would get an offer after its **care**. That's a drop of
oil on each dry joint that creaks, and the fewest further coats of polish that win it over. The oil, wax and
crowns on hand don't matter. Its **obstacles** are the gripes that would still stop the sale. Looking at a
forecast changes nothing.

- The mate dialog gives each waiting customer's **odds**. They count every way that the unpicked pieces could
  fall, from 32 down to 1, and leave mutations out. If no foal would suit, each obstacle is counted, commonest
  first, and then in the order that customers say them. If every foal would, the neediest one's care is
  shown. That's the foal with the most drops plus coats, and of those the most drops.
- **Pick for them** replaces the picks with the fewest that make every remaining foal suit, and of those the
  ones whose neediest foal needs least. Any tie is settled at the first piece that differs, from the seat
  down. The chair that's being found a mate comes first, then its mate, and then chance.
- A birth says which waiting customers the real foal would suit, and with what care.

A customer's **prospects** show the first of these that has anything in it.

1. They list the chairs that would suit, least care first, and the yard's three best pairs, by fewest picks
   and then better odds. Young and resting chairs count, and a pair is ready when both are grown and rested.
   The one that's earlier in the yard is found a mate. If the yard is full or the picks cost too much, the
   pair is still listed, and the mate dialog says what's in the way.
2. They list the dealer's breeds that would suit, or could have a foal that does with a chair in the yard,
   cheapest first.
3. They list the three cheapest pairs of breeds that could have a foal that suits, whatever crowns you have.
   The dealer's order settles which of the two is named first.
4. They say that it will take more than one pairing, or a mutation.

Ties keep the yard's order or the dealer's, and pairs of breeds go by the first and then the second.

Prospects can be slow, since they hold a trial for each foal that's the right size. With ten chairs they
opened in 0.2 s for mongrels, in 0.6 s when every foal needed oil, and in 1.9 s with 48 rungs added to each.

### Names

Any chair in the yard can be renamed from its card, for free and as often as you like. A name changes no
trial, offer or odds, and no foal's shape. A rename that's refused or canceled changes nothing.

- What you type is tidied. The twelve characters that set the direction of writing are dropped, and so is a
  byte order mark. Spaces of any kind are dropped from the ends, and a run of them inside becomes one. What's
  left must have 1 to 16 characters, counted as a reader would, so a letter with its accent is one.
- In the yard, a name means one chair, since that's how a part says which parent it came from. So a name is
  **taken** if another chair in the yard has it, or if a chair in the yard has a parent of that name, even
  one that has left. Any other name is free, including that of a chair that's been sold. A foal, a stray or a
  bought chair whose name would be taken gets the next free number, as in "Clover 2".
- Invisible characters are ignored in deciding whether a name is empty or taken. They're Unicode's default
  ignorable and control characters, the blank Braille cell, and U+FFF9 to U+FFFC, and they count as nothing
  and not as spaces. They stay in the name, so joined emoji show as typed, and one that stands by itself
  counts toward the 16. Emoji that differ only by them are one name, as the flags of Scotland and Wales are.
- Two ways of typing an accent make the same name, but capitals make a different one, and so do letters that
  only look alike. So Nan can share the yard with "nan", with the full-width "Ｎａｎ" and with "Nаn" that has a
  Cyrillic а, and "Ill" can with "lll". A character that's blank only in some font counts as seen.
- Saving the name that a chair already has just closes the field. With invisible characters put in or taken
  out, it's a new name, which the chair's own doesn't stand in the way of.
- A chair's foals in the yard know it by its new name, on their cards and in their lists of parts. The ledger
  keeps the names that a chair and its parents had at the sale.
- A name from an older save is kept as it is, even if it's invisible, passes for another or turns the words
  after it round. Renaming the chair mends that in the yard.

### Saving

- Each move is saved as it's made. If the last one couldn't be, a notice says so on every screen, and in every
  dialog but a yes-or-no question. You can play on, but can't dismiss it. It goes when a move is saved, which
  saves those before it too. It has a row of its own, so it covers no button, and it stays at the top edge
  as the rest scrolls behind it.
- As a save is read, it's checked for connected frames, for at most ten chairs, and for crowns, oil and wax
  that aren't below zero. Its names, marks and queue are taken on trust. So if it's been edited to give two
  chairs one name or id, it still opens, and the page can take one for the other.
- If a save can't be read, the page says so and shows a new shop. The next move replaces that save, and keeps
  its text in the browser's storage as "shop.unread". If there's no room for that copy, the page can't save
  at all, even after "Start a new shop". That happened at 3.4 MB, and not at 2.4.
- Each sale adds about 2.7 KB to a store of about 5 MB, which is full after some 1,800. With much-bred chairs,
  it was full after 1,273.
- If another tab saves while this one has moves that it couldn't, this one can't save its shop again, even
  if there's room. Its notice stays up until a reload, which loses those moves.
- A browser that's killed can lose the last minute of play. The page can't tell, so it says nothing.

### Presses

- The page asks before it turns a chair loose or starts a new shop. It drops your yes if another tab has
  started a new shop meanwhile.
- Sell doesn't ask, so it never appears where Polish or Oil was just pressed.
- For their first half second, a birth, a sale's send-off and Pair them ignore a repeat of the press that
  brought them up. A birth and a send-off also ignore a press outside them for that long. So a double press
  doesn't close the news, or pair two chairs from the prospects.
- The prospects' Close has no such guard. A quick second press on it can buy a chair from the dealer's cart
  behind it, if the browser counts the two presses apart.

### What fits on the screen

- A chair that's too big for its place in the yard, such as a bench, is drawn smaller there, so that the
  yard's edge never cuts it off.
- Long names fit, and the table of sales shows every entry whole, on more lines if need be.
- A name wraps only between its characters. A made-up character that's wider than its place, such as a dozen
  emoji joined in a chain, runs over its neighbors, and in the table of sales has to be scrolled in its cell.
  A tall stack of accents is cut off at the top of its row there.
- On a phone, the ledger's sales have no labels, and the floor plan can hide the head of a customer who
  sprawls. On a short screen, a birth opens scrolled to its end, with the foal's name out of sight.

## What's proved, and what's only tested

A proof holds for every input, and a test for the cases that it tries. The proofs cover site/src/rules, and
that the page turns a chair loose or starts a new shop only once that's confirmed. All else about the page is
only tested: what it draws and says, which rule each button calls, that confirming means asking you, saving,
presses, and what fits at widths from 320 to 1920 pixels. It isn't proved that a move never stops with an
error, and nobody has listened to the sounds.

**The shop.** It's proved what a night does, when each move is allowed, and that a refused one changes
nothing. Oil and polish change only the named chair, turning one loose changes only the herd, and only a sale
changes a shop's ledger. The yard never overfills, and crowns, oil and wax never go below zero. In a shop
played from new, nobody is served twice.

It's only tested that some chair suits each customer. From an empty yard, by the shop's own moves,
studbook.tests breeds chairs for every villager, and for every height, weight, slouch and wish of a visitor.
(It's proved that visitors have no other height or weight.) That takes thousands of days, and says nothing of
how quickly it can be done. A shopkeeper who pairs at random seats the village within 600 days from three
starting seeds.

**Breeding.** It's proved that every frame is connected, that a trial has all of its parts and no others, and
that each piece comes from one of the parents, as picked. A part bears that parent's name or is marked, and is
the same in every way that its marks don't mention. Only fusing drops parts, and a birth reports just those.

It's only tested that parts touch in space, at both ends of a rung or a rail, and that a mark's words fit the
change. So is whose row the losses are from, when an unpicked fused leg could be either parent's. Tests also
show that mutations are few, that chance favors neither parent, and that 200 given shops bear fixed foals.

**Falling.** It's proved that at each instant, a chair tips if the weight is beyond all of its feet in some
direction, and otherwise stands, unless its feet are all in a line. That weight is this chair's and this
customer's, at their center of mass to the millimeter. Only a fall cuts a sitting short, and a chair that
doesn't tip has borne all of the customer. Every foot is under a leg, a paw or a runner's tip, and no leg or
tip lacks one.

The geometry is in floats, and is only tested. That's where each part is, that the legs reach the floor, which
paws are stood on, what the chair weighs, where a pose puts the sitter's weight, that the feet's loads balance,
and which parts bear them.

**Customers.** The conditions for an offer and a sale are proved, as is what a sale changes. The sizes that a
body needs, the wishes and the tempers are checked against a separate statement, in fit.stet. A trial lists
just the gripes that apply, a refusal has at least one, and a seat in the range that was asked for is never
too high or too low. The seat and every part get a strain from that sitter's weight and pose, and from their
own oil alone.

The formulas for strain, the size of an offer and the advice after a fall are only tested.

**Forecasts.** It's proved that care and obstacles are as defined above. A chair with no obstacles gets an
offer after its care, and one with any gets none, whatever further oil or polish it has. Before it mutates, a
foal is one of those that the odds count. The odds rightly count the foals that suit and those with each named
obstacle, commonest first. They show care only if every foal suits, and none needs more drops plus coats.
Given a list of the foals or chairs that suit, the picks made are the fewest, and the chairs are sorted by
care. Prospects list something or give up, and give up only if no chair in the yard and no breed would suit,
nor any unmutated foal of two of those.

It's only tested that those lists are right and leave none out, which foals a pick leaves, that none is counted
twice or forecast with oil or polish, that no obstacle goes unnamed, and that all 243 sets of picks are tried.
So are which pairs and breeds are listed, when a pair is ready, how ties are settled, and that looking leaves
the save alone. Tests also show that a breed is forecast as it's sold, that either of two could be the mother,
that two of one breed are no better than one, and that prospects do give up when nothing would suit.

**Names.** It's proved when a new name is accepted, and that a rename changes nothing but names in the yard.
It renames no other chair, unless the two names were exactly the same. A foal keeps the same parents, whose
names still differ, and each part that bore one's name still does. No chair arrives with a taken name, and in
a shop played from new, no two in the yard could pass for each other.

Those proofs take on trust how a name is tidied and counted, and which names can be seen, could pass for each
other or are taken. That's only tested, with each invisible character in turn. So are a newcomer's number,
canceling, and that trials, offers, odds and foals' shapes pay no heed to names.

## The code

- **site/src/rules** has the rules and their claims, and no vars or views. Read frame, breeding, marks,
  balance, skeleton, sitting, fit, verdict, chair, naming, shop, forecast, odds and prospects, in that order.
  The spec functions, and the slow models in the tests, repeat some of the code on purpose. Keep them apart
  from it, and make a change to a rule in both.
- **site/src/words** puts a customer's needs, a trial and a forecast into sentences.
- **site/src/art** draws chairs and people in SVG, from the same points that the physics uses.
- **site/src** has the screens and dialogs. Start at app.stet, which lays out the page, and game.stet, which
  has the saved state and makes every move. The styles are in site/style.css and site/styles.
- **A new dialog** draws a `ShopDialog`, as package.stet requires. That shows the notice of an unsaved move,
  and starts the guard that double_press.stet explains.
- **A file's tests** are beside it, in a .tests file of the same name. The page's tests share their steps
  through page_helpers.tests. rules/helpers.tests names the first chairs and the villagers, and `staged` in
  rules/shop.tests sets up a herd, a queue or a ledger. site/src/old_saves has a shop as an earlier version
  saved it, which has to go on opening.

The page uses Stet's look, icons, tabs, dialogs, toasts, tree view and data table. It leaves out menus and the
combobox, since chairs are chosen from at most ten pictures that are best all in view, and zoomable, since a
chair is turned rather than panned. It needs no tooltips, as everything has its words beside it or is a
familiar icon.
