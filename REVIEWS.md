# Reviews

The five bugs below have since been fixed, and README.md has the owner's answers to the questions.

## 2027-01-09, at 302288a

One bug was found. Everything was tried on the built page, in Chromium alone, and touch was emulated.

### Bug: a double click on "Replay" overwrites the saved pull, and loses the replay

**Input.** Use a window of 1280 by 800, with nothing saved. In Act I, press "Remove wrap 1", pull 50°
left and let go. She stops high, so the card is at the foot of the stage. Double-click the middle of
"Replay". `tab.double_click("Replay")` does it, and so do two real clicks 150 ms apart.

**The right answer.** The replay plays, and the pull is still 50° left. README.md says "Watching
changes no star, winding, pull, dotted line or "Undo", and saves nothing", and the player aimed at
nothing but "Replay".

**What it did.** The replay opened and closed at once, she was hoisted, and the pull became **55°
right**. That was saved, and was still so after a reload. Nothing tells the player or offers the old
pull back. The card is gone too, and r does nothing, so that drop can't be replayed.

At 1440 by 900 the pull became 38° right. It didn't happen with the card at the top of the stage, at
1366 by 768 or 1920 by 1080, or with a double tap on four sizes of phone and tablet.

### For the owner to decide

README.md describes each of these, so none is counted as a bug.

1. **After a crash, the best trick may not be the list's longest run.** TICKET.md says "in the list",
   but SPEC.md allows only turns that she completed, and the page follows SPEC.md. In Act I, unwind
   all, wind Waist, Waist, Waist, Arms, Arms, Knees, Knees, Arms, Arms, and let go with no pull. He
   praises "a double somersault", where the ticket's words give a triple twirl that she never began.
   I'd keep it as it is.
2. **A look at another act ends "Undo".** Press "Unwind all", open Act II and come back, and the
   winding is gone for good. A reload does the same. Should "Undo" be kept with its act?
3. **One bad saved entry hides all the good ones, without a word.** With "progress" set to
   `{"best":[[0,3],[1,2],[2,7]]}`, every act shows no stars. An unknown wrap in Act II's winding
   likewise resets Act I's. The old text is put aside at the next save, but the page never offers it
   back. I could cause this only by editing the storage by hand. Should the page keep the good
   entries, or say something?

### What else was tried, and was right

- **400 drops over the eight acts,** with 85 wins and 114 crashes, against a separate model in Python.
  They agreed on the last line, the tricks, the stars, the notes and the drop's length. The replay
  ended on the same line, and not a step sooner, and the gauge added up on every frame. They included
  40 hitches, 26 slipknots, 20 waists and a ribbon with no tail left. The model's swing was copied
  from the code, so it shows that the page runs those sums, and not that they're good physics.
- **All eight acts and 250 encores,** played by the prompter's words. Each gave three stars.
- **Ten long lines and full cards, at 22 sizes** from 320 by 568 to 1920 by 1080, with the card and
  at the replay's end. No line was cut off or covered, and nothing spilled out of the card.
- **Doing things twice, and in mid-step:** double clicks on "Unwind all", "Undo", "Remove wrap 1",
  "Let go" and "Back to review"; keys with a slider focused or the help open; a key or another act
  in the middle of moving a wrap; and two tabs that win the same act at once.

Nobody listened to the music box.

## 2027-01-09, again, at a1ce696

Four more bugs were found, and no code has changed since the one above. They were seen on the released
site, in Chromium alone, with touch and the browser's settings emulated. Each starts in Act I with
nothing saved, and wraps are given in the order that they go on.

### Bug 1: a scroll that starts on "Pull" overwrites the saved pull, and throws away a winning drop

**Input.** Use a phone of 390 by 800. Add Arms, Arms, Waist, pull 50° left, and let go. While she's in
the air, put a finger on the right part of the "Pull" slider's track, and swipe straight up by 150
pixels to scroll to the list. The slider is near the middle of the screen, and stays in view.

**The right answer.** The page scrolls, the pull stays 50° left, and she earns three stars. That's what
happens when the same swipe starts on the stage, or on the words beside the slider. The player only
scrolled, and README.md says that "a drag that's called off changes nothing".

**What it did.** The page scrolled, but she was hoisted with no stars, and the pull became **55° right**.
That was saved, and nothing offers the old pull back. It did likewise at 390 by 664, 768 by 1024 and
844 by 390. Such a swipe also changes the pull while she waits, and ends a replay for good.

### Bug 2: on a phone that's held sideways, "Replay" scrolls the stage out of sight

**Input.** Use a phone of 844 by 390, where the whole stage is in view. Add Arms, Waist, pull 50° left,
let go, and tap "Replay".

**The right answer.** The player sees the drop again from the release, which is what the button is for.
README.md says that the stage "shrinks to make room if the window is short".

**What it did.** The page jumped down by 276 pixels, so the top two thirds of the stage, where she
begins, were above the screen. The replay played to its end like that. From 28% to 40% of the stage was
left in view at 800 by 360, 915 by 412 and 932 by 430 too. At ten other sizes, at least 91% was.

### Bug 3: with high contrast, a one-star win shows three stars

**Input.** Turn on forced colors, as Windows' contrast themes do. Unwind all, wind Arms, Knees, Arms,
Waist, Arms, Knees, pull 50° left, and let go.

**The right answer.** The card shows one star, since she did no Windmill and stopped 25 cm up.

**What it did.** It showed "Brava! ★★★", with all three solid and alike. The playbill beside it showed
one, and a screen reader is rightly given "1 of 3 stars".

### Bug 4: with large text on a small screen, the card has no tricks and its buttons are cut off

**Input.** Set the browser's font size to 24 pixels ("Very large"), on a screen of 360 by 740. Add Arms,
Arms, Waist, pull 50° left, and let go.

**The right answer.** README.md says that the review "always shows her showpieces and its buttons", and
that tricks that don't fit can be scrolled to.

**What it did.** It said "Scroll to see all 3 tricks", but the list was 0 pixels high. "Try again" and
"Next act" were cut off at the stage's edges, and the "Pull" slider was 6 pixels wide. At 390 by 800 the
tricks showed, and the slider was 36 pixels wide.

### For the owner to decide

1. **A circle round her waist winds Arms or Knees.** At 1280 by 800, draw a circle of 30 pixels' radius
   round her waist in the close-up, from one side. Going over the top first winds Arms, and going under
   winds Knees. A circle of 15 pixels winds Waist. README.md says only "circling her". Should it wind
   the part that's in the middle of the circle?
2. **A hitch near the end of a swing doesn't send her the other way.** Unwind all, wind Arms, Hitch,
   Arms, Waist, and pull 70° left. She's going right as the hitch comes off at 1.53 s, and goes on right
   for 19 cm, a little faster at first. README.md leaves her swing to the tests, but calls it proved that
   a hitch reverses "her sideways speed". That holds only for her speed along the arc. In a copy of the
   swing in Python, 12% of 4,119 hitches left her going the same way across the stage.
3. **Stars that couldn't be saved aren't saved once there's room.** Win two acts with the storage full,
   free it, change the pull and reload. The windings are back, but the stars are gone. The page did warn
   that it couldn't save.
4. **A key in mid-drag outlasts Escape.** From 50° left, drag her to 51° right, press the full stop and
   then Escape. The pull is 56° right.

### What else was tried, and was right

- **Storage that's blocked or full:** two acts were won and "Undo" worked, with a warning.
- **Leaving in mid-fall and coming Back** after another tab had rewound her, and resizing in mid-fall.
- **Pointer and keys:** the right button in mid-drag, a drag with all the text selected, keys after the
  focused button was disabled, and a double click on the help's "Close" at eight sizes.
- **Dragging a wrap** the whole length of a list that has to scroll, by mouse and by finger.
- **The calls in mid-fall** of four long routines, at three widths and two font sizes. None was cut off.
- **The first 5,000 encores,** through the rules alone. Each answer earns three stars, and none with no
  pull.

Nobody listened to the music box.
