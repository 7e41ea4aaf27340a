# The Patchwork Tumble

Roll a teddy bear from the attic to his owner's bed, through six rooms. Hard landings wear through whichever part hits first, and you mend each tear with a scrap that he has found. Satin slides, corduroy grips, rubber bounces and felt lands softly, so the later rooms are a matter of turning the right patch to each surface. It ends with his portrait and the history of his repairs, and a map lets him go back for the scraps that he missed.

It's a page of HTML and SVG, written in Stet. Stet's pages are experimental, and this one has only been tried in Chromium.

    stet run --watch    # serves it at http://127.0.0.1:8080
    stet test
    stet prove
    slow/plant.py       # plants known mistakes, and says what catches each
    stet release        # writes the site to site/dist

## How to play

| Key | What it does |
|-|-|
| ← → or A D | Hold to roll. Tap to turn the next part to the ground, and he keeps it there |
| ↑, W or Space | Hop |
| ↓ or S | Thump down hard, to bounce on rubber or to tear a part on purpose |
| N | Darn the part that's highlighted |
| R | Go back to the last cotton reel |
| M | Open or close the map |
| Esc or P | Pause |

A touch screen gets buttons for the four arrows, and gets to the map by Pause. A click or a tap on a part's box darns that part, and on a touch screen the first screen and the pause menu show the needle and say so. On the map, ← and → go from reel to reel, ↑ and ↓ from room to room, and Enter chooses.

Beyond the brief, the rules are these:
- He has six parts: a head, a tummy, two arms and two legs. Left and right are as you see them.
- A patch has to differ from the fabric that the torn part wears now. It may match another part, or an earlier patch on this one. A saved journey whose history has satin over satin is still read.
- A tear has to be mended if there's a scrap in the bag that will do. Otherwise it waits, and the torn part goes on behaving as its fabric does, at no further cost. A tear that waits doesn't hold up another.
- **Each mending dialog ignores a tap or click that begins before it has been open for one second,** however late it ends. The keys work at once.
- **For half a second after any menu, dialog or map closes, a tap or click on a part's box or on Thump does nothing.** The first screen counts as a menu. The keys and the other buttons work at once, except that Stet itself drops the second half of a double tap where the first has put a menu's or the ending's button.
- A part that's worn can be darned, if the bag has a scrap of the fabric that it wears, and its box then shows a needle. A darn spends that scrap and fills the part's bar. It works only during play, though the needle stays while the room stands still. It isn't a repair, so the ending neither counts nor lists it.
- **A part that has torn can't be darned,** though its bar isn't full. The brief has every tear mended with a different fabric, and a darn would close one with the same. So the tear waits for another fabric, and its box has no needle.
- Where the way on calls for a fabric, a workbasket gives one scrap of it to a bear who neither wears nor carries any. He gets it at the basket's reel, or anywhere on the basket while that reel is his, which it is whenever the hint sends him there. Until he wears it, the hint says what it's for, and in a long fall says no more than that. On an upright phone, which is a window that's taller than it's wide and at most 760 pixels across, he rests there a third of the way across, so that the way on shows.
- A leap doesn't need satin. Hops and thumps on a slope can carry him over without it, and a player who finds another way across has earned it.
- Time slows in a long fall, and a marker shows where he'll land and the fabric that he's turning toward it. The marker is an estimate. While that spot is off the screen or behind a label, the marker waits as near to it as it can be seen.
- Falling short, falling in water or waking a sleeper sends him back to the last reel, with his wear and his patches.
- A pause or an M during a mishap or at a door waits until he's at his reel, and the later of the two wins. Where the mending dialog or the ending comes next, neither follows it.
- M opens the map from the play, the pause menu or the ending, and it closes to the same place. M does nothing at the first screen, in the mending dialog or while his name is being typed.
- In each room that he has reached, the map shows the reels, and which loose scraps he has taken. One that he hasn't is an outline, with its fabric's color and initial. The other rooms are dark. He's drawn at his reel, or on "Back to bed" when he's home. During play, the room's label has its count.
- The map can put him at the furthest reel that he has reached, or any before it in the house, even one that he jumped over. A homecoming opens them all, and "Back to bed" too. He keeps all that he wears and carries, and a tear that can be mended is mended before he moves. "New bear" forgets how far he got.
- A journey that was saved before there was a map has got as far as its own reel, or home.
- The portrait has a quilt, with a square for each loose scrap in the map's order. A square is blank until he takes that scrap, and then keeps its fabric, whichever repair is shown.
- The journey is saved in the browser. When one tab saves, any other goes back to the first screen, and can take up the journey from there. A save that's refused gives a new bear, and the first screen says so until the next save, when its text is set aside under "journey.unread".

## The rules that it keeps

The proofs cover the game's rules, and little of the page around them. For every rule below, it's only tested that a key, click or tap does the one thing that was asked for, to the right part or reel, and that the result is shown and saved.

**Each contact uses the fabric on the part that actually touches.** Each part is made of circles, and touches a surface when one of them overlaps it. It's proved that:
- Every contact belongs to a part that touches, and no touch on nearby furniture is missed.
- Friction and bounce are worked out once for each contact, with that part's fabric.

The geometry is only tested: whether a circle overlaps, which furniture is nearby, and how he then moves. Those tests compare the touching parts with a replay in much finer steps, and slide, grip and bounce with a patch on each of the six parts and each of the six turned down. They also check that two pieces of furniture that meet flush act as one.

**Every part wears exactly one outer fabric.** It's proved that this is the part's latest patch, or plush if it has none, and that tumbling never changes it.

**A repair spends exactly one scrap, of a different fabric.** It's proved that:
- A repair goes through just when the part is torn, he has that scrap and it isn't the fabric that tore. A refused one changes nothing.
- It takes one scrap of that fabric and no other, and leaves the other parts alone.
- The game picks a part to mend just when some tear can be mended, and suggests a patch that can be sewn on it.

The compiler checks that only the mending dialog can make a repair. It's only tested that the dialog opens just when there's a part to mend, and that the play stops meanwhile.

**A darn spends exactly one scrap, and changes no other part.** It's proved that:
- A darn goes through just when the play is going on, the part is worn but not torn, and he has a scrap of the fabric that it wears. So plush is never darned. A refused one changes nothing.
- It takes one scrap of that fabric and no other, fills that part's bar, and calls for the sewing sound.
- It leaves the other parts, every fabric and tear, his history, the loose scraps that he has taken and his motion as they were.
- Neither a frame of play, a reel, a door nor the map gives back a scrap that went on a patch or a darn.

The compiler checks that only the keys and the labels over the room can ask for a darn.

**Only the part that took the damage can tear.** A part is torn just when its wear is full. For every frame of play, it's proved that:
- A part's wear grows by just the damage of its own landings, each for its own fabric and speed. No frame lowers it, and a soft landing wears nothing.
- If several parts hit hard together, only the one that touched first is worn.
- At most one part tears, and the game announces that tear once, and no other.

It's also proved that no fabric takes less damage than felt or more than plush. These are only tested:
- Which part touched first. The finer replay checks that on slopes, corners, belts and every room's furniture, with and without spin.
- How fast a part hits, which makes a landing hard or soft.
- How much damage a hard landing does, and that it does any at all.

**Scraps are neither made nor lost.** It's proved that:
- A frame of play gives him one scrap for each loose scrap that he takes, in that scrap's fabric, and at most one more, from the workbasket at his reel.
- A workbasket gives only its own fabric, and only if he neither wears nor carries it.
- No loose scrap is taken twice, so the tally can't pass 27.
- Going back to a reel or through a door leaves his wear, his patches and his bag as they were.

**He can always get the fabric that the way on needs.** It's proved that when the game finds him within reach of his reel or its workbasket, he's left either wearing that fabric or carrying a scrap of it, and that any torn part will take that scrap. It's only tested that the game looks in each frame, that the reach covers the reel and the whole basket as it's drawn, and how near he has to be to a loose scrap.

**The map never takes him further than he has got, and going back loses him nothing.** It's proved that:
- A choice goes through just when that place exists and is no later in the house than his furthest, and puts him at rest at that reel, or home. A refused one changes nothing.
- It leaves his furthest place, his wear, patches, bag, history and name, and the scraps that he has taken, as they were.
- A frame of play or a door never lowers his furthest place, and raises it only to where he now is.
- The quilt has 27 squares. A square is filled, and a scrap is listed as taken for the map, just when he has taken that scrap.

The compiler checks that only the map can send him back. It's only tested that each swatch and square has the right fabric, and that a save from before the map has got just as far as its own reel, or home. Random runs of choices, reels, scraps, doors and reloads are also compared with a plain model.

**A saved journey can always be read back.** It's proved that any journey that comes of playing, darning or using the map reads back just as it was. A save is checked each time that it's read, and is refused if it has:
- a plush scrap, or more patches and darns of a fabric than scraps of it;
- a loose scrap that's listed twice, doesn't exist or lies in a room that he hasn't reached, or more loose scraps than scraps found;
- him beyond his furthest place, or a furthest reel that the house doesn't have;
- wear that's out of range, or a homecoming outside the nursery.

If he's at a reel that the room doesn't have, it becomes its first.

It's also proved that:
- Once the page hears a key go up, that key is off the list of those that steer him, whatever else is held. That the page hears it, that it's matched with its press, and that he then settles are only tested.
- A hard landing on the cat's rug or the child's bed wakes the sleeper unless it's on felt, and neither felt nor a soft landing wakes anyone. That he's then sent back is only tested.
- Each door leads to the next room, and the last one home. That each room has its own furniture is only tested.
- "New bear" throws the old one away only after the player has confirmed it.

The compiler checks that only a frame of play can wear him or give him a scrap.

These are only tested:
- A scripted player, with the same controls, finishes each room from plain plush and an empty bag. At 30, 60 and 144 frames a second, it finishes the whole house, and reaches each of the 27 loose scraps from a reel. At 60, it finds a way to collect them all in one journey.
- At every workbasket, it gets him into that fabric, starting from random patches, tears and scraps.
- The cat sleeps on the rug, and the child in the bed.
- The first obstacle for each fabric stops the plain attempts without it. The satin leaps have other ways round.
- The marker and his head stay clear of the labels all through the drop by the cat, at four sizes of screen, and the marker ends up where he lands.
- When the journey is saved, and that a tab never saves over another's newer journey, within the limit below.
- The controls: a thump drives him down wherever he is, a pause or an M is never lost while the room stands still, and holding a key doesn't work the menu that it opens.
- What the page shows: the fabrics on the drawing and where each part is, the scraps, the bag, the needles, the hints, the counts, the map, where he rests on a phone, the word of a refused save, and the portrait with its quilt and its history. The sounds are played in a test, but nobody has listened to them.
- The two waits: a tap or click within either spends no scrap and changes no part. They're tried just before and after they end, for each way of opening the mending dialog and of closing a menu.
- The layout, in windows from 568 by 320 or 320 by 568 up: every button can be seen and tapped, nothing over the room overlaps or runs off the screen, and the portrait covers nothing. It's tried at about 70 sizes, on each side of the changes in layout, with emulated touch and one set of fonts.

slow/mistakes.txt has 98 mistakes to plant, and each is caught by a test, a proof or the compiler. The tests were written with that list in hand, and 5 of a fresh batch of 12 got past at first, so expect other slips in the controls and the drawing to get past too.

## Limits

- Nothing checks a save's name or places, or where its scraps came from, so one that's edited by hand may have a full bag.
- A version from before the map forgets how far he has got, and refuses a journey in which he has gone back to a room before a scrap that he took.
- A version from before darning forgets the darns, so their scraps come back to the bag.
- A browser has no lock on its storage, so if two tabs save within a few milliseconds, one save may be lost.
- The layouts are for windows from 568 by 320 or 320 by 568 up. In an upright window that's 480 pixels tall or less, the arrows may lie over the row of parts, and buttons may run off the screen.
- The letter keys need a Latin layout. Without one, a click on a box is the way to darn.
- With forced colors, the row of parts has no strength bars and no highlight.
- A key that's held through the browser's Back and Forward goes on rolling him until it's pressed again.
- Pause ignores a tap while another finger is down.
- The notice of a failed save may cover the arrows until it's dismissed.
- On a phone, the portrait may have scrolled out of sight when a repair is chosen.

## The code

In site/src:
- rules/ has the bear, the physics and the journey, with no vars or views. Start with bear.stet, contact.stet and tumble.stet. place.stet has the order of the house, event.stet says what a frame is proved to do, and touch_model.tests is the slow replay.
- rooms/ has each room's layout and scenery, and the scripted player in pilot.tests.
- art/ has the drawings, and screens/ has the stage, the menus, the map and the ending.
- play.stet holds the game and runs its frames, taps.stet has the two waits, and app.stet has the claims on which code may change the bear.

It uses Stet's look, icons and dialogs, and widgets/list_keys on the map. It leaves out widgets/shortcuts, which hears presses but not held keys, and widgets/toasts, since a hint has to stay for as long as it applies. The history is a short list in a fixed order, so it doesn't use extra/data_table. The map always fits the screen, so it doesn't use extra/zoomable.
