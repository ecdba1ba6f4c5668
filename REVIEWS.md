# Reviews

## 2027-01-09, of 9d49412 (issue 20)

The built site was played in Chromium, with a mouse, keys and an emulated touch screen. Two bugs
were seen, both with touch. No real phone was tried.

These were tried, and were right:

- The page's verdicts on 200 random drafts of every width agree with a new model of README.md's
  rules. None of them was too intricate. Thirty were tried, won in par and saved, and each was
  credited with that best.
- Double clicks on "Try it" and on both ways back, in six windows. A trial across leaving the site
  and coming back. A link that's opened while a deletion is being asked about, and Back after it.
- Blank, too long, right-to-left and HTML-like names. A saved chamber with a false par. Storage
  that's blocked, and storage that's full for a while, in one tab.
- Forty quick edits of a draft with 39,987 positions. Hints and rewinds in it, after up to 1,000
  steps, took under 0.2 s, and "Try it" took 0.8 s. A list of 100 chambers with runs opens in 0.2 s.

### Bugs

**1. On a touch screen of 360 by 640, Undo, Restart and Hint are cut off by the bottom of the
window.**

- Input: open the page at 360 by 640 on a touch screen. In a test, that's `open_blank_tab()`,
  `add_touch_screen()`, `resize(360, 640)`, `visit("/")` and `bounding_box("Undo")`. For the ticket's
  own case, first store `{"best":{"Two Slopes":1},"last_entered":""}` under `records`.
- Right: all three are in the window. Case 8 of the ticket "Build a chamber, and send it to a
  friend" says that at that size, by touch, they "can all be seen and tapped" while the page tells
  of a bad record.
- Seen: in The First Step they run from y = 628 to 672, with or without the message. Only a blank
  strip of 12 px shows, so a new player sees no label until they scroll. The same happens at 375 by
  667 and at 360 by 740. At 360 by 640, they end at 661 in a trial, which cuts their labels in half,
  and at 649 in the other fifteen chambers. "Try it" and "Save and play" end at 643, and can be
  tapped. With no touch screen, The First Step's end at 619, and the tests of a phone add none.

**2. If a trial ends while a finger is on the floor, taps, swipes and clicks stop working in every
chamber until a reload.**

- Input: on a touch screen with a keyboard, copy The First Step into the workshop and try it. Put a
  finger on the floor, press B, and lift the finger. Choose "Back to The First Step", and swipe
  east, or tap or click the tile at 1 east.
- Right: the explorer steps east, since README.md says that a swipe, a tap or a click walks.
- Seen: nothing moves, the count stays at 0, and the page says nothing. A swipe does nothing in a new
  trial or in Two Slopes either. A reload mends it, but forgets any trial that's waiting for a save.
  Holding the mouse's button instead of a finger leaves the mouse working.

### For the owner to decide

Each of these was seen. README.md allows or names all but the last.

- **Once a failed save's message is dismissed, later losses are silent.** With storage full, open a
  link and dismiss the message. A second link's chamber is then listed, with no word that it isn't
  saved. If another tab saves a chamber meanwhile, the first tab doesn't recover even once there's
  room: a chamber that it then received and won showed its best, and both were gone after a reload.
- **A reload forgets a won trial.** Saving then gives no best, though the trial had said "Open the
  door, and that run counts when you save". The ticket allows it, but phones drop tabs.
- **"Empty" and "Copy chamber" replace the draft without asking.** Undo is the only way back, and
  it's gone after a reload.
- **A click on a stone can lose the chamber.** In The First Step, one on the moon's top walked west
  and north, and the door then couldn't be opened. Undo takes it back.
- **Holding Enter on the card's "Back to the workshop" edits the draft.** The key's first repeat uses
  the workshop's tool at its cursor. With Remove chosen and the cursor on the moon's carving, the
  carving was gone. Undo takes it back.
