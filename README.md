# The Patchwork Tumble

In this game, you roll a teddy bear through six rooms, from the attic to his owner's bed. He starts in plain plush, and a hard landing wears whichever part hits first. When a part tears, you patch it with a scrap that he has found. Satin slides, corduroy grips, rubber bounces and felt lands softly, so the later rooms are a matter of turning the right patch to each surface. The game ends with his portrait and the history of his repairs.

It's a page of HTML and SVG, written in Stet. Stet's pages are experimental, and this one has only been tried in Chromium.

## Play as far as a first repair

You need Stet, and Node 22.15 or later. Run this in the project's folder, and open http://127.0.0.1:8080.

    stet run --watch

1. Choose **Start rolling**. If you've played before, choose **New bear** and then **Start again**.
2. Press ↓. He hops and thumps down on his tummy, which tears. His bag is empty, so the tear has to wait.
3. Hold → until he rolls into the purple scrap of felt. The mending dialog opens, and says "His tummy has torn!"
4. Press Enter to sew on the felt. The row of boxes at the bottom, which has one for each part, now shows his tummy in felt.

From there, follow the hint at the top of the screen. You'll meet three more things:
- A **reel** is a cotton reel that marks his place. The last one that he passed is "his reel", and he goes back to it after a mishap.
- A **workbasket** stands beside a reel where the way on calls for a certain fabric, and gives him a scrap of it. All the other scraps are the 27 loose ones that lie about the house.
- A **darn** makes a worn patch as good as new before it tears, for one scrap of the same fabric.

| Key | What it does |
|-|-|
| ← → or A D | Hold to roll. Tap to turn the next part to the ground, and he keeps it there. |
| ↑, W or Space | He hops. |
| ↓ or S | He thumps down hard, to bounce on rubber or to tear a part on purpose. |
| N | This darns the part that's highlighted. |
| R | He goes back to his reel. |
| M | This opens or closes the map. |
| Esc or P | This pauses the game. |

A touch screen has buttons for the four arrows, and reaches the map by Pause.

## The rules

### Tears and repairs

He has six parts: a head, a tummy, two arms and two legs. Left and right are as you see them. Each part wears one fabric, which decides how it lands, and tears when its strength bar is empty.

A repair spends one scrap, which has to differ from the fabric that tore. It may match another part, or an earlier patch on this one. If the bag has a scrap that will do, the tear has to be mended. Otherwise it waits without holding up any other, and the torn part behaves as its fabric does, at no further cost.

### Darning

A worn part can be darned if the bag has a scrap of the fabric that it wears, and its box then shows a needle. Press N, or click or tap the box. On a touch screen, the first screen and the pause menu show the needle and explain it.

A darn spends that scrap and fills the bar. It works only during play, though the needle stays while the room stands still. It isn't a repair, so the ending neither counts nor lists it. A torn part has no needle and can't be darned, because every tear needs a different fabric.

### Getting through a room

- A workbasket gives one scrap to a bear who neither wears nor carries its fabric. He gets it at the basket's reel, or anywhere on the basket while that reel is his, as it is whenever the hint sends him there.
- Until he wears that fabric, the hint says what it's for. In a long fall, it says no more than that.
- Time slows in a long fall, and a marker shows an estimate of where he'll land, and the fabric that he's turning toward it. While that spot is off the screen or behind a label, the marker waits as near to it as it can be seen.
- Falling short, falling in water and waking a sleeper are mishaps. Each sends him back to his reel, with his wear and his patches. A hard landing on the cat's rug or the child's bed wakes the sleeper, unless it's on felt.
- A leap doesn't need satin. Hops and thumps on a slope can carry him over too, and any way across is fair.
- On an upright phone, he rests a third of the way across at a workbasket, so that the way on shows. That means any window that's taller than it's wide, and at most 760 pixels across.

### The map and the ending

The map shows the reels and loose scraps of each room that he has reached, and the other rooms are dark. A scrap that he hasn't taken is an outline, with its fabric's color and initial. He's drawn at his reel, or on "Back to bed" when he's home. During play, the room's label counts the loose scraps that he has taken there.

The map can put him at the furthest reel that he has reached, or at any before it, even one that he jumped over. Getting home opens them all, and "Back to bed" too. He keeps all that he wears and carries, and a tear that can be mended is mended before he moves. On the map, ← and → go from reel to reel, ↑ and ↓ go from room to room, and Enter chooses.

The portrait has a quilt, with a square for each loose scrap in the map's order. A square is blank until he takes that scrap, and then keeps its fabric, whichever repair is shown. "New bear" asks first, and then forgets him and how far he got.

### Menus and stray taps

M opens the map from the play, the pause menu or the ending, and the map closes to the same place. M does nothing at the first screen, in the mending dialog or while his name is being typed.

A pause or an M during a mishap or at a door waits until he's at his reel, and the later of the two wins. If the mending dialog or the ending comes next, neither follows it.

Two waits keep a stray tap or click from spending a scrap. The keys never wait.
- Each mending dialog ignores a tap or click that begins in its first second, however late it ends.
- For half a second after the first screen or any menu, dialog or map closes, the parts' boxes and Thump ignore a tap or click. The other buttons work at once, except that Stet drops the second half of a double tap where the first has put a menu's or the ending's button.

### Saving

The journey is saved in the browser. When one tab saves, any other goes back to the first screen, and can take up the journey from there.

Older saves are still read. One from before the map has got as far as its own reel, or home, and a history may have satin over satin. If he's at a reel that the room doesn't have, it becomes the room's first. A save is refused if it has:
- a plush scrap, or more patches and darns of a fabric than scraps of it;
- a loose scrap that's listed twice, doesn't exist or lies in a room that he hasn't reached, or more loose scraps than scraps found;
- him beyond his furthest place, or a furthest reel that the house doesn't have;
- wear that's out of range, or a homecoming outside the nursery.

A refused save gives a new bear. The first screen says so until the next save, when the refused text is set aside under "journey.unread".

### Limits

- Nothing checks a save's name, where its tears happened or where its scraps came from, so one that's edited by hand may have a full bag.
- A version from before the map forgets how far he has got, and refuses a journey in which he has gone back to a room before a scrap that he took. One from before darning forgets the darns, so their scraps come back to the bag.
- A browser has no lock on its storage, so if two tabs save within a few milliseconds, one save may be lost.
- The notice of a failed save may cover the arrows until it's dismissed.
- The layouts are for windows from 568 by 320 or 320 by 568 up. In an upright window that's 480 pixels tall or less, the arrows may lie over the row of parts, and buttons may run off the screen.
- On a phone, the portrait may have scrolled out of sight when a repair is chosen.
- With forced colors, the row of parts has no strength bars and no highlight.
- The letter keys need a Latin layout. Without one, a click on a box is the way to darn.
- A key that's held through the browser's Back and Forward goes on rolling him until it's pressed again.
- Pause ignores a tap while another finger is down.

## What is proved

A proof covers every input, where a test tries only some. The proofs cover the game's rules, and little of the page around them.

- **Each contact uses the fabric on the part that touches.** A part is made of circles, and touches a surface when one overlaps it. Every contact belongs to a part that touches, and no touch on nearby furniture is missed. Friction and bounce are worked out once for each contact, with that part's fabric.
- **Every part wears exactly one fabric.** It's the latest patch, or else plush, and tumbling never changes it.
- **Only the part that took the damage can tear.** In a frame of play, a part's wear grows by just the damage of its own landings, each for its own fabric and speed. No frame lowers it, and a soft landing wears nothing. If several parts hit hard together, only the first to touch is worn. At most one part tears, and the game announces just that tear, once. No fabric takes less damage than felt or more than plush.
- **A repair spends exactly one scrap.** It goes through just when the part is torn, he has that scrap and it isn't the fabric that tore. It leaves the other scraps and parts alone, and a refused one changes nothing. The game picks a part to mend just when some tear can be mended, and suggests a patch that will do.
- **A darn spends exactly one scrap.** It goes through just when the play is going on, the part is worn but not torn, and he has a scrap of its fabric, so plush is never darned. It fills that bar and calls for the sewing sound. It leaves the other scraps and parts, every fabric and tear, his history and his motion as they were, and a refused one changes nothing.
- **Scraps are neither made nor lost.** A frame gives him one scrap for each loose one that he takes, in its fabric, and at most one more, from the workbasket at his reel. A workbasket gives only its own fabric, and only if he neither wears nor carries it. No loose scrap is taken twice, so the count can't pass 27. No frame gives back a spent scrap, and going back to a reel or through a door leaves his wear, patches and bag as they were.
- **He can get the fabric that the way on needs.** When the game finds him within reach of his reel or its workbasket, he's left either wearing that fabric or carrying a scrap of it that any torn part will take.
- **The map never takes him further than he has got.** A choice goes through just when that place exists and is no later than his furthest, and puts him at rest there. It leaves his furthest place, wear, patches, bag, history, name and loose scraps as they were, and a refused one changes nothing. A frame or a door never lowers his furthest place, and raises it only to where he now is.
- **The quilt has 27 squares.** A square is filled, and a scrap is listed as taken for the map, just when he has taken that scrap.
- **A save reads back as it was.** That holds for any journey that comes of playing, darning or using the map. The rules for refusing a save are checked each time that one is read.
- **Only a hard landing that isn't on felt wakes a sleeper,** and on the rug or the bed it always does.
- **Each door leads to the next room,** and the last one leads home.
- **A key is dropped from those that steer him once the page hears it go up,** whatever else is held.
- **"New bear" throws the old one away only after the player has confirmed it.**

The compiler also checks which code may change him. Only the mending dialog can make a repair, and only the keys and the labels over the room can ask for a darn. Only the map can put him at a chosen place, and only a frame of play can wear him or give him a scrap.

## What is only tested

No proof covers any of these.

- **The controls do as they say.** A key, click or tap does the one thing that was asked for, and the result is shown and saved. The page hears a key go up and matches it with its press, and he then settles. A thump drives him down wherever he is, a pause or an M is never lost, and a held key doesn't work the menu that it opens.
- **The geometry is right.** That covers whether a circle overlaps, which furniture is nearby, which part touched first, how fast it hit, how much damage that does, if any, and how he then moves. Touches are compared with a replay in much finer steps, on slopes, corners, belts and every room's furniture, with and without spin. Sliding, gripping and bouncing are tried with each part patched and each turned down, and furniture that meets flush acts as one piece.
- **The game acts on what happens.** The mending dialog opens just when there's a part to mend, and stops the play. A sleeper who wakes sends him back. The game looks for a workbasket in each frame, its reach covers the reel and the whole basket, and he has to be near a loose scrap to take it.
- **A scripted player tries the rooms,** with the same controls. It finishes each from plain plush and an empty bag. At 30, 60 and 144 frames a second, it finishes the house and reaches each loose scrap from a reel, and at 60 it collects them all in one journey. It gets him into every workbasket's fabric, from random patches, tears and scraps. The first obstacle for each fabric stops the plain attempts without it. Each room has its own furniture, with the cat on the rug and the child in the bed.
- **The journey is saved when it changes,** and a tab never saves over another's newer one, within the limit above. An older save has got just as far as its own reel, or home. Refused saves, and random runs of choices, reels, scraps, doors and reloads, are compared with plain models.
- **The page shows the right things.** Tests read back the drawing, the labels, the hints, the word of a refused save, the map, the portrait, each swatch's fabric and where he rests on a phone. At four sizes of screen, his head and the marker stay clear of the labels in the drop by the cat, and the marker ends up where he lands. The sounds are played in a test, but nobody has listened to them.
- **The two waits are tried just before and after they end,** for each way of opening the mending dialog and of closing a menu.
- **The layout is tried at about 70 sizes,** on each side of its changes, with emulated touch and one set of fonts. Every button can be seen and tapped, nothing over the room overlaps or runs off the screen, and the portrait covers nothing.

slow/mistakes.txt has 98 mistakes to plant, and each is caught by a test, a proof or the compiler. The tests were written with that list in hand, and 5 of a fresh batch of 12 got past at first, so expect other slips in the controls and the drawing to get past too.

## Working on the code

    stet test              # runs the tests, some of them in Chromium
    stet prove             # proves the claims
    slow/plant.py camera   # plants the mistakes whose names have that word
    stet release           # writes the site to site/dist

With no words, slow/plant.py plants every mistake, and **a whole run takes hours.**

The code is in site/src.
- rules/ has the bear, the physics and the journey, with no vars or views. Start with bear.stet, contact.stet and tumble.stet. Only game.stet and its parts in game/ can change his journey, and event.stet says what a frame is proved to do.
- rooms/ has each room's layout and scenery, and art/ has the drawings.
- screens/ has the stage, the labels, the menus, the map and the ending. hud.css says which windows get which layout.
- play.stet holds the game and runs its frames, taps.stet has the two waits, and app.stet has the claims on which code may change the bear.

A rule's tests are beside its file, so the two waits are tested in taps.tests, and the workbasket in rules/game/workbasket.tests. Darning and saving each span several files, so their page tests are in darning.tests and saving.tests. To set up a test, use `bear_with` in rules/bear.tests, `journey_with` in rules/game.tests, helpers.tests for the page, and old_saves.tests. The scripted player is rooms/pilot.tests, and the finer replay is rules/touch_model.tests.

The page uses Stet's look, icons and dialogs, and widgets/list_keys on the map. It leaves out widgets/shortcuts, which hears presses but not held keys, and widgets/toasts, since a hint has to stay for as long as it applies. The history is a short list in a fixed order, so it doesn't use extra/data_table. The map always fits the screen, so it doesn't use extra/zoomable.
