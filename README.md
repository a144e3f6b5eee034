# A Small Herd of Chairs

Living chairs graze behind a furniture shop, and twelve villagers have nothing to sit on. Breed, oil
and polish the herd until each of them has a chair that fits, stands, keeps quiet and likes them.
After that, visitors keep coming.

- **Choose a customer** for a trial sitting. You see the weight run down to the floor, which joints
  creak, and whether the chair goes over. You can wind the sitting back, and walk round it.
- **Choose a chair in the yard** to rename it, see where each part came from, or find it a mate. For 3
  crowns a piece, you can pick which parent gives the seat, forelegs, hind legs, back or arms. You're shown
  the odds that the foal would suit each waiting customer, and can have the picks made for one of them.
- **Open a customer's prospects** to see which chairs would suit them, and which pairs could have a foal
  that does. If there are none, you're told which of the dealer's breeds would help, singly or in pairs.
- **Next day** refills the oil and the wax, grows the foals and lets in new customers.
- **The dealer** sells wild bloodlines, and **the ledger** has a picture of each villager you've seated.

The game is saved in the browser. It's written in Stet, whose pages are experimental, and it has been
tried only in Chromium.

    stet run --watch    # serves it at http://127.0.0.1:8080
    stet test           # runs the tests, many of which need Chromium
    stet prove          # proves the claims
    stet release        # writes the site to site/dist

## Limits

- A save that's been edited by hand is taken on trust, beyond the few checks that are listed below. If two
  of its chairs share a name or an id, it still opens, and the page can take one for the other.
- **Names that only look alike count as different.** Two names are one only if they match, character for
  character, once invisible characters are left out, spaces are tidied and accents are typed one way (see
  Names). So Nan can share the yard with "Nаn" that has a Cyrillic а, with the full-width "Ｎａｎ" and with
  "nan", and "Ill" with "lll". A blank that isn't a space, such as Braille's, counts as nothing and not as
  a space. A character that's blank only in some font counts as seen.
- A name wraps only between its characters. A made-up one that's wider than its place, such as a dozen emoji
  joined in a chain, runs over its neighbors, and in the table of sales has to be scrolled in its cell. A
  tall stack of accents is cut off at the top of its row there.
- A name from an older save is kept as it is, even if it's invisible, passes for another or turns the words
  after it round. Renaming the chair mends that, but not in the ledger.
- Each sale adds about 2.7 KB to a store of about 5 MB, so after some 1,800 the page will say that it
  can't save. With much-bred chairs, that came after 1,273.
- If another tab saves while this one has moves that it couldn't, this one can't save its shop again,
  even if there's room, and a reload loses those moves. Its notice stays up until then.
- Prospects hold a trial for each foal that's the right size. With ten chairs they opened in 0.2 s for
  mongrels, and in 0.6 s when every foal needed oil. Ten such chairs with 48 rungs added to each took 1.9 s.
- A browser that's killed can lose the last minute of play. The page can't tell, so it says nothing.
- A save that can't be read, and is too large to keep a copy of, stops all saving, even after "Start a new
  shop". That happened at 3.4 MB, and not at 2.4. The page says that it can't save.
- Customers wait for ever, so hard ones can fill the queue for a long time. For 64 of the first 200 visitors,
  no unmutated foal of any two breeds would do.
- Visitors' names repeat after 77, so two waiting customers can share one.
- On a phone, the ledger's sales have no labels, and the floor plan can hide the head of a customer who
  sprawls.
- On a short screen, a birth opens scrolled to its end, with the foal's name out of sight.
- A quick second press on the prospects' Close can buy a chair from the dealer's cart behind it, if the
  browser counts the two presses apart.

## The rules, and how far they're checked

The proofs cover the rules in site/src/rules, and one thing about the page, which is marked below. What the
page draws, and which rule each button calls, is only tested. It isn't proved that a move never stops with
an error. Nobody has listened to the sounds.

**Every foal is one connected frame.**
- Proved: in any frame, each part grows from the seat or from a part that can hold it, and following
  those leads to the seat. The chair that's put on trial has all of those parts, and no others.
- Only tested: that the parts also touch in space, at both ends of a rung or a rail.

**Each part comes from a named parent or a marked mutation.**
- Proved: a foal's seat, forelegs, hind legs, back and arms each come from one of the two chairs that were
  paired. A piece that was picked and paid for comes from the picked parent.
- Proved: a seat or a part that's the same as that parent's bears its name. One that differs is marked, and
  is the same in every way that its marks don't mention. A part that the parent didn't have is marked as
  sprouted. None is dropped unless a row of several legs is marked as fused into one.
- Proved: a birth reports as lost each rung, side rung, paw and runner of a parent's row that fused, and
  nothing else. Only tested: the announcement's words for that, and that it's the right parent's row
  when none was picked and the fused leg could have come from either.
- Only tested: that a mark's words fit the change, so that a leg that "grew longer" isn't shorter. Also that
  mutations are few, and that chance favors neither parent.

**A chair tips whenever the combined weight falls outside its feet.**
- Proved: at each instant of a trial, the chair tips if the weight is beyond all of its feet in some
  direction. Otherwise it stands, unless its feet are all in a line. Only a fall cuts a sitting short.
- Proved: that weight is this chair's and this customer's, combined at their center of mass to the
  millimeter. A chair that doesn't tip has borne all of the customer, through the whole of their slouch.
- Proved: every foot is under the end of one of that chair's legs or paws, or a tip of one of its
  runners. Every leg has a foot, and both tips of every runner are feet.
- The proofs stop at the geometry, which is in floats. Only tested: where each part is and that the legs
  reach the floor, what the chair weighs, where a pose puts the sitter's weight, that a leg with a paw
  stands on the paw unless it's on a runner, that the feet's loads balance, and which parts bear them.

**Customers choose from actual fit and strain, and always say what bothered them.**
- Proved: a customer makes an offer just when the chair never tipped, no joint's strain passed 100%,
  the seat is within 45 mm of their best height, it's wide enough, its back is tall enough, it has
  what they wished for, and it takes to them. A trial lists every gripe that applies and no other, and
  a refusal has at least one. The sizes that a body needs, the wishes and the tempers are checked against
  a separate statement of them, in fit.stet.
- Proved: the strains are worked out for the seat and every part of that chair, from that sitter's
  weight and pose and the chair's own oil. Oil on one joint changes no other's strain. A seat in the
  range of heights that a customer asks for is never too high or too low.
- Proved: a sale goes through just when the customer is waiting, and the chair is grown and suits them.
  They pay their offer, the ledger records it, and that chair and that customer leave, and no others.
- Only tested: the formulas for strain, including that a rung is strained alike from either of its legs, and
  that no runner bears less than its heavier tip. Also the size of an offer, the words that gripes are put
  into, and the advice after a fall.

**A forecast is true, and looking changes nothing.**
- Proved: a chair's care is one drop for each dry joint that creaks, and the fewest further coats that win
  it over. Its obstacles are just the gripes that stop a sale after that care, and it gets an offer if it
  has none. If it has any, no further oil or polish gets it one.
- Proved: before it mutates, a foal is one of the 32 that are forecast, and one that its picks leave.
- Proved: of the foals that the picks leave, the odds rightly count those that would suit, and those with
  each obstacle that's named, commonest first. If care is shown, they all suit, and none needs more drops
  plus coats.
- "Pick for them" makes the fewest picks that leave only foals that suit, and prospects list every chair
  that would suit, least care first. Both start from a list of the foals or chairs that suit. Choosing and
  sorting from that list is proved. That the list itself is right, and leaves none out, is only tested.
- Only tested, of odds and picks: which foals a pick leaves, that no foal is counted twice, that a foal is
  forecast with no oil or polish, that no obstacle is left unnamed, and that all 243 sets of picks are tried.
- Proved: prospects give up only if no chair in the yard and no breed would suit, nor any unmutated foal of
  two of those. Only tested: that a breed is forecast as the dealer sells it, that it makes no difference
  which of two is the mother, that two of one breed are no better than one, and that prospects do give up
  when nothing would suit.
- Only tested: which pairs, breeds and pairs of breeds the prospects list, when a pair is ready, how ties
  are settled, and all of the words. Also that looking leaves the save as it was, and that 200 shops bear
  the same foals as before there were forecasts.

**A rename changes only names, and mixes up no chairs.**
- Proved: a chair in the yard takes a new name just when, once it's tidied, that can be seen, has at most
  16 characters, and couldn't pass for another chair's or a parent's. A refused name, or the one that it has,
  changes nothing.
- Proved: a rename changes no chair's shape, marks, age or care, and nothing outside the herd.
- Proved: after a rename, a foal names the same chairs in the yard as its parents. A part that bore its
  mother's or father's name still does, and those two names still differ.
- Proved: no foal, stray or bought chair arrives with a name that's taken. In a shop that has been played
  from new, no chair in the yard has a name that could pass for another's. In any shop, renaming one
  renames no other, unless the two names were exactly the same.
- Those proofs take on trust how a name is tidied and its characters counted, which names can be seen, and
  which could pass for each other or are taken. That is only tested, with each invisible character in turn.
- Only tested: the number that a newcomer gets, that canceling changes nothing, and that trials, offers,
  odds and foals' shapes pay no heed to names. Also that long names fit, and that every entry in the table
  of sales is whole, at widths from 320 to 1920 pixels.

**A shop can't get stuck.**
- Proved: each night brings 2 crowns, refills the oil, the wax and the queue, ages and rests every chair,
  and adds a stray if there are fewer than two. Any two grown and rested chairs can be paired, and any
  breed bought, given room and crowns. Any chair can be turned loose. While they last, oil goes on any
  dry joint and polish on any chair with under three coats, and each changes only the chair that's named.
- Only tested: that some chair suits each customer. From an empty yard, and by the shop's own moves,
  studbook.tests breeds chairs for all twelve villagers, and for every height, weight, slouch and wish
  that a visitor can have. It's proved that no visitor has another height or weight. That shopkeeper
  takes thousands of days, so this says nothing of how quickly it can be done. Another, who pairs at
  random, seats the village within 600 days from three starting seeds.

**Nothing is lost unawares.**
- Proved: until you start a new shop, only a sale changes the ledger. Turning a chair loose changes nothing
  but the herd. In a shop that has been played from new, nobody is served twice.
- Proved, of the page: it turns a chair loose or starts a new shop only after that has been confirmed.
  Only tested: that confirming means asking you, and that your yes is dropped if another tab has started a
  new shop meanwhile.
- Only tested: that Sell, which doesn't ask, never appears where Polish or Oil was just pressed, and that
  the shop is still there after a reload.
- Only tested: that after any kind of move that couldn't be saved, the page says so until one is.
- Only tested: that a double press on Pair them or Sell leaves the birth or the send-off open. For its
  first half second, each ignores a press outside it, and a repeat of the press that brought it up.
- Only tested: that a double press on a pair in the prospects doesn't pair them. For its first half second,
  Pair them ignores a repeat of the press that opened the mate dialog.

It's also proved that crowns, oil and wax never go below zero, that the yard holds at most ten, and
that a refused pairing, sale, purchase, oiling or polishing changes nothing. A save is checked as it's
read for those limits and for connected frames. If it fails, the page says so and shows a new shop. The
next move replaces that save, if there's room to keep its text in the browser's storage as "shop.unread".
A save's names, marks and queue aren't checked.

## Saving

Each move is saved as it's made. **If the last one couldn't be, a notice says so** on every screen, and in
every dialog but a yes-or-no question. It can't be dismissed, and goes when a move is saved, which saves
those before it too. You can play on meanwhile. The notice has a row of its own, so it covers no button.
As you scroll, it stays at the top edge, and the rest passes out of sight behind it.

## Forecasts

A chair **would suit** a customer if, once grown, it would get an offer after its **care**: a drop of oil
on each dry joint that creaks, and the fewest further coats of polish that win it over. The oil, wax and
crowns on hand don't matter. Its **obstacles** are the gripes that would still stop the sale.

- **Odds** count every way that the unpicked pieces could fall, from 32 down to 1, and leave mutations
  out. If no foal would suit, each obstacle is counted, commonest first, and then in the order that
  customers say them. If every foal would, the neediest one's care is shown. That's the foal with the
  most drops plus coats, and of those the most drops.
- **Picking for a customer** replaces the picks with the fewest that make every remaining foal suit, and
  of those the ones whose neediest foal needs least. Any tie is settled at the first piece that differs,
  from the seat down: the chair that's being found a mate comes first, then its mate, and then chance.
- **Prospects** list the chairs that would suit, least care first, and the three best pairs, by fewest
  picks and then better odds. Young and resting chairs count. Only if there are neither, they list the
  dealer's breeds that would suit or could have a foal that does, cheapest first. Ties keep the yard's
  order, or the dealer's. In a pair, the chair that's earlier in the yard is the one that's found a mate.
- If no chair, pair or single breed would help, prospects list the three cheapest **pairs of breeds** that
  could have a foal that suits, whatever crowns you have. The dealer's order settles which of the two is
  named first, and a tie goes by the first breed and then the second. Only if there's no such pair either
  do they say that it will take more than one pairing, or a mutation.
- A pair is ready when both are grown and rested. If the yard is full or the picks cost too much, it's
  still listed, and the mate dialog says what's in the way.
- **A birth** says which waiting customers the real foal would suit, and with what care.
- A customer who refuses a seat as too high or too low gives its height, and the range that they asked for.

## Names

Any chair in the yard can be renamed from its card, for free and as often as you like. A name changes no
trial, offer or odds, and no foal's shape. A rename that's refused or canceled changes nothing.

- The twelve characters that set the direction of writing are dropped, and so is a byte order mark. Spaces of
  any kind are dropped from the ends, and a run of them inside becomes one. What's left must have 1 to 16
  characters, counted as a reader would, so a letter with its accent is one.
- **Other invisible characters are ignored in deciding whether a name is empty or taken.** They're Unicode's
  default ignorable and control characters, the blank Braille cell, and U+FFF9 to U+FFFC. They stay in the
  name, so joined emoji show as typed, and one that stands by itself counts toward the 16. Emoji that differ
  only by them are one name, as the flags of Scotland and Wales are.
- **In the yard, a name means one chair,** since that's how a part says which parent it came from. So a
  name is refused if another chair in the yard has it, or if it's the name of a parent of a chair in the
  yard, even one that has left. Any other is free, including that of a chair that's been sold.
- Capitals make a different name. Two ways of typing the same accent don't.
- A chair's foals in the yard know it by its new name, on their cards and in their lists of parts.
- The ledger keeps the names that a chair and its parents had at the sale. Its table shows every entry
  whole, on more lines if need be.
- If the name that a foal, a stray or a dealer's chair would have had is taken, it gets the next free
  number, as in "Clover 2".
- Saving the name that a chair already has just closes the field. With invisible characters put in or taken
  out, it's a new name, which the chair's own doesn't stand in the way of.

## Where the brief was silent

- The shortest leg sets a chair's height, and longer legs bend at the knee, which strains them.
- Both tips of every runner are feet, whatever legs the chair has, and a leg that doesn't stand on a
  runner keeps its own foot. A rocker rocks in the yard, but holds still for a trial.
- A rung or a side rung eases both of its legs, and at each instant takes its load from whichever gives
  it more. So its strain doesn't depend on which of them it grew from.
- A paw on a leg that stands on a runner is off the floor, and bears nothing.
- What a tip bears strains the nearest leg that stands on its runner. At each instant, a runner that has
  a leg at both ends is strained by whichever tip bears more, and one that has only its hind leg by both
  together. So no runner bears less than its heavier tip.
- A seat that's over 14 cm wider than its parent's "forgot to stop growing sideways", and one that
  gained less "grew wider".
- A part that sprouted has no other mark, since its parent had none to set beside it. Fusing accounts for
  up to 12 mm more girth and 6 degrees more splay, and a fused leg is marked with any other difference.
- Legs that fuse lose what grew on them, even if the row was picked, and there's no refund. The birth
  announcement counts the rungs, side rungs, paws and runners that the parent's row lost. A side rung
  belongs to the row that it grew from, and a part that sprouts in the same birth changes no count.
- Marks are given at birth and saved, so a chair keeps the ones that it was given.
- A weight exactly on the edge of the feet stands. A chair with two feet always falls.
- After a chair with two feet falls, the only advice is more legs, even if it has a runner. For any other,
  the advice leaves out runners if the chair has any, and paws if every leg has a paw or stands on a runner.
- A chair that's too big for its place in the yard, such as a bench, is drawn smaller there, so that the
  yard's edge never cuts it off.
- Sitters lift their heels, so all of their weight is on the chair.
- Strain follows rules of thumb about load, leverage and girth. It isn't engineering.
- Oil and polish last for good, and polish wins over a chair whose temper doesn't suit the sitter.
- A foal is born with no oil or polish.
- Customers wait for ever. Each day brings 2 crowns, and a stray comes if there's no pair left, so a
  shop can't get stuck.

## The code

- site/src/rules has the rules and their claims, and no vars or views. Read frame, breeding, marks,
  balance, skeleton, sitting, fit, verdict, naming, chair, shop, forecast, odds and prospects, in that
  order. The spec functions repeat some of the code's figures on purpose, so a change to a rule has to be
  made in both.
- site/src/art draws chairs and people in SVG, from the same points that the physics uses.
- site/src has the screens, and game.stet has the saved state. The styles are in site/styles.
- site/src/old_saves has a shop as an earlier version saved it, which a test opens.

The page uses Stet's look, icons, tabs, dialogs, toasts, tree view and data table. It leaves out menus
and the combobox, since chairs are picked from at most ten pictures that are best all in view, and
zoomable, since a chair is turned rather than panned. It needs no tooltips, as everything has its
words beside it or is a familiar icon.
