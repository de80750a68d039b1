# Reviews

## 2027-01-09, at 302288a

One bug was found. Everything was tried on the built page, in Chromium alone, and touch was emulated.

### Bug: a double click on "Replay" overwrites the saved pull, and loses the replay

**Input.** Use a window of 1280 by 800, with nothing saved. In Act I, press "Remove wrap 1", pull 50°
left and let go. She stops high, so the card is at the foot of the stage. Double-click the middle of
"Replay". `tab.double_click("Replay")` does it, and so do two real clicks 150 ms apart.

**The right answer.** The replay plays, and the pull is still 50° left. README.md says "Watching
changes no star, winding, pull, dotted line or "Undo", and saves nothing", and the player aimed at
nothing but "Replay".

**What it did.** The replay opened and closed at once, she was hoisted, and the pull became **55°
right**. That was saved, and was still so after a reload. Nothing tells the player or offers the old
pull back. The card is gone too, and r does nothing, so that drop can't be replayed.

At 1440 by 900 the pull became 38° right. It didn't happen with the card at the top of the stage, at
1366 by 768 or 1920 by 1080, or with a double tap on four sizes of phone and tablet.

### For the owner to decide

README.md describes each of these, so none is counted as a bug.

1. **After a crash, the best trick may not be the list's longest run.** TICKET.md says "in the list",
   but SPEC.md allows only turns that she completed, and the page follows SPEC.md. In Act I, unwind
   all, wind Waist, Waist, Waist, Arms, Arms, Knees, Knees, Arms, Arms, and let go with no pull. He
   praises "a double somersault", where the ticket's words give a triple twirl that she never began.
   I'd keep it as it is.
2. **A look at another act ends "Undo".** Press "Unwind all", open Act II and come back, and the
   winding is gone for good. A reload does the same. Should "Undo" be kept with its act?
3. **One bad saved entry hides all the good ones, without a word.** With "progress" set to
   `{"best":[[0,3],[1,2],[2,7]]}`, every act shows no stars. An unknown wrap in Act II's winding
   likewise resets Act I's. The old text is put aside at the next save, but the page never offers it
   back. I could cause this only by editing the storage by hand. Should the page keep the good
   entries, or say something?

### What else was tried, and was right

- **400 drops over the eight acts,** with 85 wins and 114 crashes, against a separate model in Python.
  They agreed on the last line, the tricks, the stars, the notes and the drop's length. The replay
  ended on the same line, and not a step sooner, and the gauge added up on every frame. They included
  40 hitches, 26 slipknots, 20 waists and a ribbon with no tail left. The model's swing was copied
  from the code, so it shows that the page runs those sums, and not that they're good physics.
- **All eight acts and 250 encores,** played by the prompter's words. Each gave three stars.
- **Ten long lines and full cards, at 22 sizes** from 320 by 568 to 1920 by 1080, with the card and
  at the replay's end. No line was cut off or covered, and nothing spilled out of the card.
- **Doing things twice, and in mid-step:** double clicks on "Unwind all", "Undo", "Remove wrap 1",
  "Let go" and "Back to review"; keys with a slider focused or the help open; a key or another act
  in the middle of moving a wrap; and two tabs that win the same act at once.

Nobody listened to the music box.
