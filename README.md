# The Patchwork Tumble

Roll a teddy bear from the attic to his owner's bed, through six rooms. Hard landings wear through whichever part hits first, and you mend each tear with a scrap that he has found. Satin slides, corduroy grips, rubber bounces and felt lands softly, so the later rooms are a matter of turning the right patch to each surface. It ends with his portrait and the history of his repairs.

It's a page of HTML and SVG, written in Stet. Stet's pages are experimental, and this one has only been tried in Chromium.

    stet run --watch    # serves it at http://127.0.0.1:8080
    stet test
    stet prove
    stet release        # writes the site to site/dist

## How to play

| Key | What it does |
|-|-|
| ← → or A D | Hold to roll. Tap to turn the next part to the ground, and he keeps it there |
| ↑, W or Space | Hop |
| ↓ or S | Thump down hard, to bounce on rubber or to tear a part on purpose |
| R | Go back to the last cotton reel |
| Esc or P | Pause |

A touch screen gets buttons for the four arrows.

The brief left these open:
- He has six parts: a head, a tummy, two arms and two legs. Left and right are as you see them.
- A tear has to be mended if there's a scrap in the bag. With an empty bag it waits, and the torn part goes on behaving as its fabric does.
- Where the way on calls for a fabric, a workbasket gives one scrap of it to a bear who neither wears nor carries any.
- Time slows in a long fall, and a marker shows where he'll land and the fabric that he's turning toward it. The marker is an estimate.
- Falling short, falling in water or waking a sleeper sends him back to the last reel, with his wear and his patches.
- The journey is saved in the browser. If two tabs play at once, the last to save wins.

## The rules that it keeps

**Each contact uses the fabric on the part that actually touches.** It's proved that a contact names a part whose circle overlaps the surface, and that the code for friction and bounce is only ever given that part's fabric. The geometry itself, that no touch is missed, and the motion that results are only tested. Those tests slide, grip and bounce with a patch on each of the six parts and each of the six turned down.

**Every part wears exactly one outer fabric.** It's proved that this is the part's latest patch, or plush if it has none, and that tumbling never changes it.

**A repair spends exactly one scrap.** It's proved that a repair goes through just when the part is torn and he has that scrap, that it takes one scrap of that fabric and no other, and that it leaves the other parts alone. A refused repair changes nothing. No bear can have had more patches of a fabric than he has found scraps of it, and a saved one who has is refused.

**Only the part that took the damage can tear.** A part is torn just when its wear is full. It's proved that no part's wear changes in a frame unless that part landed in it, and that a hard landing wears only the first of the contacts that came in hard. Putting the contacts in the order that they began is only tested, as is how much wear a speed causes.

It's also proved that a workbasket's offer leaves him wearing or carrying its fabric, and that "New bear" throws the old one away only after the player has confirmed it.

These are only tested:
- A scripted player, with the same controls, finishes each room from plain plush and an empty bag, and the whole house at 30, 60 and 144 frames a second.
- The first obstacle for each fabric stops the plain attempts without it. A clever player may find other ways round.
- What the page shows: the fabrics on the drawing, the bag, the hints, the portrait and its history, and the layout on a phone. The sounds are played in a test, but nobody has listened to them.

## The code

In site/src:
- rules/ has the bear, the physics and the journey, with no vars or views. Start with bear.stet, contact.stet and tumble.stet.
- rooms/ has each room's layout and scenery, and the scripted player in pilot.tests.
- art/ has the drawings, and screens/ has the stage, the menus and the ending.
- play.stet holds the game and runs its frames.

It uses Stet's look, icons and dialogs. It leaves out widgets/shortcuts, which hears presses but not held keys, and widgets/toasts, since a hint has to stay for as long as it applies. The history is a short list in a fixed order, so it doesn't use extra/data_table.
