# Reviews

## 2027-01-09, at 13ba9b2

I played the built page in Chromium, by keys, mouse and emulated touch, in windows from 320 by 454 to 1920 by 1080. No real phone or tablet was used. I tried double clicks and taps on the menus, Escape over and over, two tabs that darn at once, damaged saves, blocked storage, an older version, and odd names. Through 810 random key presses, the bag, the bars and the needles always matched the save. The scripted player finished every room at 13 frame rates from 20 to 500, and 6,000 random runs never put him inside the furniture, out of the room or stuck.

### Bugs

**1. A double tap on a menu's button darns a part, and spends a scrap that the player never chose to spend.**

- **Input.** On a touch screen at 375 by 667 or 390 by 844, his head is torn, his tummy is satin at 90, and the bag has one satin and one felt. In the mending dialog, choose Felt. Tap the middle of "Sew on the felt" twice, 0.15 seconds apart. This is the saved "journey":

      {"bear": {"conditions": [{"wear": 100, "place": "the floor in the attic"}, {}, {}, {"wear": 10}, {}, {}],
       "found": ["satin", "satin", "felt"],
       "repairs": [{"part": "tummy", "fabric": "satin", "torn_on": "the floor in the attic"}]}}

- **Right answer.** The head is felt, the tummy is still at 90, and the bag has one satin. SPEC.md says that a repair spends exactly one scrap, and the player asked for one repair and no darn. A double tap on "New bear" is already harmless.
- **What it did.** The head is felt, the tummy is darned to 100, and the bag is empty. That's saved at once, and the satin can't be got back. Gaps of 0.08 and 0.25 seconds did the same at 375 by 667.
- **Other buttons** do it too, with every part worn and a spare scrap in the bag:
  - the map's first reel of the nursery, at 320 by 568, 375 by 667 and 390 by 844, either way up;
  - the pause menu's "Back to the last reel", at 320 by 568 and 375 by 667;
  - the map's "Close", at 390 by 844.

**2. On an upright tablet, Pause and Hop run off the screen.**

- **Input.** On a touch screen at 768 by 1024, which is the size of many iPads, choose "Start rolling".
- **Right answer.** Every button is wholly on the screen, as it is at 760 and at 800 across. Pause is a touch player's only way to the map and back to a reel.
- **What it did.** Pause runs from 749 to 792 pixels across, so more than half of it is cut off, and most of its icon. Hop runs from 725 to 792, and loses a third. The page can't be scrolled to them. They're cut off at each width that I tried from 761 to 790.

### For the owner to decide

- **An upright window that's 480 pixels tall or less.** README.md's layouts start at 320 by 568, but a phone of that size has a shorter window once the browser's bars are showing. At 375 by 480, the four arrow buttons lie over the row of parts, and a tap on the middle of → darned his left arm and spent a scrap. At 320 by 454, Pause and Hop are also partly off the screen, and a long hint is one or two words wide and as tall as the room. Should these sizes work?
- **A torn part can't be darned.** The ticket says "any part whose strength bar isn't full". With a torn satin tummy and one satin in the bag, there's no needle and N does nothing. README.md says that this is deliberate, since every tear gets a different fabric.
- **The letter keys need a Latin layout.** With a Russian one, the N key types "т" and darns nothing. A click on the box is then the way to darn.
- **If the browser refuses to save,** the notice that says so covers all four arrow buttons at 390 by 664, while the play goes on. It stays until it's dismissed.
- **Going back to the version before darning** puts a darn's scrap back in the bag and leaves the part darned, as README.md warns.

## 2027-01-09, at 30b92d2

I played the released page in Chromium, by keys, mouse and emulated touch, and looked where the review above didn't. No real phone was used. The code hasn't changed since that review, so its two bugs are still open.

I tried the labels and the ending at over 40 sizes, a history of 120 repairs, the saved portrait as a file, a name typed through an input method, taps that go on as a dialog opens, two fingers, Back and Forward, storage that's really full, dark mode and forced colors. In 1,421 thumps from every reel, in every fabric, the highlighted part took the knock whenever he had settled first. Rolling and hopping along the cat's rug never woke it.

### Bugs

**1. On a small phone, a tap on Thump can sew on a patch that the player never chose.**

- **Input.** On a touch screen at 320 by 568, take up this saved "journey", and tap Thump every 0.6 seconds. The hints ask for this: "press ↓ to thump it until it tears". Tap its upper third, at (202, 508), or its very middle with a fingertip that's 30 pixels across.

      {"bear": {"conditions": [{}, {}, {}, {}, {}, {}], "found": ["satin", "felt"], "repairs": []}}

- **Right answer.** His tummy tears, and the mending dialog waits for a choice between satin and felt. SPEC.md has the player choose the patch, and no tap here was meant for the dialog.
- **What it did.** The third tap sewed on the satin, 0.15 seconds after the dialog opened. With the wide fingertip, it was the fourth. The repair is saved at once and stays in his history, and the scrap can't be got back. Taps 0.3 seconds apart did it too, and so did taps near the top of Thump at 360 by 560, 375 by 548 and 667 by 331. This is the reverse of the first bug above: a tap that's meant for the play lands on a menu.

**2. On a phone that's on its side, the portrait covers the history of repairs.**

- **Input.** He's home with four repairs. On a touch screen at 568 by 320 or 667 by 375, choose "See his portrait", and scroll down to the history.
- **Right answer.** The history can be read and tapped, as it can at 844 by 390 and at 320 by 568. SPEC.md's ending is the portrait with his history.
- **What it did.** The portrait stays put while the story scrolls under it. It hides the middle of each line, and its caption is printed over other words. Only a strip at the foot of the window, 70 to 90 pixels tall, takes taps, so a tap on a repair in the middle of the screen does nothing. At 568 by 320, scrolled to the end, "Map" is in plain sight and ignores a tap, and the name and "Save the portrait" are covered too. At 375 by 548, scrolled to the end, all four repairs are hidden. The portrait covered the story at each size that I tried up to 760 across and 560 tall.

**3. The hint sends him to the workbasket, which gives nothing while he sits on it.**

- **Input.** At the bathroom's second reel, his tummy is rubber at 5, and the bag has one felt. Roll right to the washstand, turn the tummy down, thump, and sew on the felt. The hint is now "He needs rubber here, to bounce. There's a scrap of it in the workbasket." Tap ← until he's on the middle of the basket.
- **Right answer.** He gets a scrap of rubber. README.md says that a workbasket gives one to a bear who neither wears nor carries any.
- **What it did.** The bag stayed empty and the hint stayed the same, as he rested at 849, 827, 801 and 778 across the room. The basket is drawn from 748 to 860. He got the scrap only at 744, with his middle past its far edge.

**4. After Back and Forward, he rolls with no key held.**

- **Input.** At the bathroom's third reel, go Back to the page before while → is held, as a mouse's side button would. Let go of →, and go Forward.
- **Right answer.** He settles, as he does when a key is let go in another window.
- **What it did.** He rolled into the bath, was put back at his reel, and rolled in again, for the 11 seconds that I watched. Pressing → again stopped it.

### For the owner to decide

- **Pause ignores a tap while the other thumb is rolling him,** at 844 by 390. Hop and a darn both work then.
- **On an upright phone, choosing a repair can change the portrait out of sight.** At 390 by 664, the portrait and its caption had scrolled away, so only the tapped row changed color.
- **With forced colors,** as in Windows' contrast themes, the row of parts has no strength bars and no highlight. So nothing in it shows which part N will darn.
