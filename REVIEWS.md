# Reviews

## 2027-01-09, at 13ba9b2

I played the built page in Chromium, by keys, mouse and emulated touch, in windows from 320 by 454 to 1920 by 1080. No real phone or tablet was used. I tried double clicks and taps on the menus, Escape over and over, two tabs that darn at once, damaged saves, blocked storage, an older version, and odd names. Through 810 random key presses, the bag, the bars and the needles always matched the save. The scripted player finished every room at 13 frame rates from 20 to 500, and 6,000 random runs never put him inside the furniture, out of the room or stuck.

### Bugs

**1. A double tap on a menu's button darns a part, and spends a scrap that the player never chose to spend.**

- **Input.** On a touch screen at 375 by 667 or 390 by 844, his head is torn, his tummy is satin at 90, and the bag has one satin and one felt. In the mending dialog, choose Felt. Tap the middle of "Sew on the felt" twice, 0.15 seconds apart. This is the saved "journey":

      {"bear": {"conditions": [{"wear": 100, "place": "the floor in the attic"}, {}, {}, {"wear": 10}, {}, {}],
       "found": ["satin", "satin", "felt"],
       "repairs": [{"part": "tummy", "fabric": "satin", "torn_on": "the floor in the attic"}]}}

- **Right answer.** The head is felt, the tummy is still at 90, and the bag has one satin. SPEC.md says that a repair spends exactly one scrap, and the player asked for one repair and no darn. A double tap on "New bear" is already harmless.
- **What it did.** The head is felt, the tummy is darned to 100, and the bag is empty. That's saved at once, and the satin can't be got back. Gaps of 0.08 and 0.25 seconds did the same at 375 by 667.
- **Other buttons** do it too, with every part worn and a spare scrap in the bag:
  - the map's first reel of the nursery, at 320 by 568, 375 by 667 and 390 by 844, either way up;
  - the pause menu's "Back to the last reel", at 320 by 568 and 375 by 667;
  - the map's "Close", at 390 by 844.

**2. On an upright tablet, Pause and Hop run off the screen.**

- **Input.** On a touch screen at 768 by 1024, which is the size of many iPads, choose "Start rolling".
- **Right answer.** Every button is wholly on the screen, as it is at 760 and at 800 across. Pause is a touch player's only way to the map and back to a reel.
- **What it did.** Pause runs from 749 to 792 pixels across, so more than half of it is cut off, and most of its icon. Hop runs from 725 to 792, and loses a third. The page can't be scrolled to them. They're cut off at each width that I tried from 761 to 790.

### For the owner to decide

- **An upright window that's 480 pixels tall or less.** README.md's layouts start at 320 by 568, but a phone of that size has a shorter window once the browser's bars are showing. At 375 by 480, the four arrow buttons lie over the row of parts, and a tap on the middle of → darned his left arm and spent a scrap. At 320 by 454, Pause and Hop are also partly off the screen, and a long hint is one or two words wide and as tall as the room. Should these sizes work?
- **A torn part can't be darned.** The ticket says "any part whose strength bar isn't full". With a torn satin tummy and one satin in the bag, there's no needle and N does nothing. README.md says that this is deliberate, since every tear gets a different fabric.
- **The letter keys need a Latin layout.** With a Russian one, the N key types "т" and darns nothing. A click on the box is then the way to darn.
- **If the browser refuses to save,** the notice that says so covers all four arrow buttons at 390 by 664, while the play goes on. It stays until it's dismissed.
- **Going back to the version before darning** puts a darn's scrap back in the bag and leaves the part darned, as README.md warns.
