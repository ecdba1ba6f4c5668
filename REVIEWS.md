# Reviews

## 2027-01-09, of 9d49412 (issue 20)

The built site was played in Chromium, with a mouse, keys and an emulated touch screen. Two bugs
were seen, both with touch. No real phone was tried.

These were tried, and were right:

- The page's verdicts on 200 random drafts of every width agree with a new model of README.md's
  rules. None of them was too intricate. Thirty were tried, won in par and saved, and each was
  credited with that best.
- Double clicks on "Try it" and on both ways back, in six windows. A trial across leaving the site
  and coming back. A link that's opened while a deletion is being asked about, and Back after it.
- Blank, too long, right-to-left and HTML-like names. A saved chamber with a false par. Storage
  that's blocked, and storage that's full for a while, in one tab.
- Forty quick edits of a draft with 39,987 positions. Hints and rewinds in it, after up to 1,000
  steps, took under 0.2 s, and "Try it" took 0.8 s. A list of 100 chambers with runs opens in 0.2 s.

### Bugs

**1. On a touch screen of 360 by 640, Undo, Restart and Hint are cut off by the bottom of the
window.**

- Input: open the page at 360 by 640 on a touch screen. In a test, that's `open_blank_tab()`,
  `add_touch_screen()`, `resize(360, 640)`, `visit("/")` and `bounding_box("Undo")`. For the ticket's
  own case, first store `{"best":{"Two Slopes":1},"last_entered":""}` under `records`.
- Right: all three are in the window. Case 8 of the ticket "Build a chamber, and send it to a
  friend" says that at that size, by touch, they "can all be seen and tapped" while the page tells
  of a bad record.
- Seen: in The First Step they run from y = 628 to 672, with or without the message. Only a blank
  strip of 12 px shows, so a new player sees no label until they scroll. The same happens at 375 by
  667 and at 360 by 740. At 360 by 640, they end at 661 in a trial, which cuts their labels in half,
  and at 649 in the other fifteen chambers. "Try it" and "Save and play" end at 643, and can be
  tapped. With no touch screen, The First Step's end at 619, and the tests of a phone add none.

**2. If a trial ends while a finger is on the floor, taps, swipes and clicks stop working in every
chamber until a reload.**

- Input: on a touch screen with a keyboard, copy The First Step into the workshop and try it. Put a
  finger on the floor, press B, and lift the finger. Choose "Back to The First Step", and swipe
  east, or tap or click the tile at 1 east.
- Right: the explorer steps east, since README.md says that a swipe, a tap or a click walks.
- Seen: nothing moves, the count stays at 0, and the page says nothing. A swipe does nothing in a new
  trial or in Two Slopes either. A reload mends it, but forgets any trial that's waiting for a save.
  Holding the mouse's button instead of a finger leaves the mouse working.

### For the owner to decide

Each of these was seen. README.md allows or names all but the last.

- **Once a failed save's message is dismissed, later losses are silent.** With storage full, open a
  link and dismiss the message. A second link's chamber is then listed, with no word that it isn't
  saved. If another tab saves a chamber meanwhile, the first tab doesn't recover even once there's
  room: a chamber that it then received and won showed its best, and both were gone after a reload.
- **A reload forgets a won trial.** Saving then gives no best, though the trial had said "Open the
  door, and that run counts when you save". The ticket allows it, but phones drop tabs.
- **"Empty" and "Copy chamber" replace the draft without asking.** Undo is the only way back, and
  it's gone after a reload.
- **A click on a stone can lose the chamber.** In The First Step, one on the moon's top walked west
  and north, and the door then couldn't be opened. Undo takes it back.
- **Holding Enter on the card's "Back to the workshop" edits the draft.** The key's first repeat uses
  the workshop's tool at its cursor. With Remove chosen and the cursor on the moon's carving, the
  carving was gone. Undo takes it back.

## 2027-01-09, of d0ff6ef (issue 23)

A second look at the same code, where the review above didn't go. The built site was played in
Chromium, with a mouse, keys and an emulated touch screen. Two more bugs were seen. The two above
weren't tried again, and no code has changed since. No real phone or killed browser was tried.

These were tried, and were right:

- Today's floor on 1,100 dates, of which the slowest opened in 0.2 s. It opens with the same date
  and par in six locales, including ones with other calendars and digits.
- A tab that was frozen, or away at another page, while a second tab edited the draft and won a
  chamber. Nothing was lost. The workshop still gives a verdict when its worker can't be loaded.
- Keys behind the list and the help, in the name and the threshold, with Ctrl or Alt, and after the
  focused button is disabled. A name typed by an input method, or with half an emoji.
- Nineteen odd links, such as with a query, trailing punctuation or a million characters. Deleting a
  chamber whose link is showing. A quick double tap on "Delete" doesn't answer its question.
- Phones held sideways, windows from 1 by 1 to 5120 by 2880, and a saved run of 20,000 steps.
- About 4,200 random keys, clicks, taps, links and reloads. There was no panic, and each run under
  way that was checked came back as it was left.

### Bugs

**1. In the workshop, Enter can wipe the draft instead of using the tool.**

- Input: with nothing saved, open the workshop and click "Empty", or reach it by Tab and press
  Enter. Then press Up, Left, Left, M, Right, Right, Right, Shift+M, Down, O and Down. The draft is
  ready with par 6, the cursor is at 1 east 1 south, and the page says "Choose a free tile for a
  post." Press Enter.
- Right: a post goes on that tile, as it does if "Empty" wasn't pressed first. The workshop and
  README.md both say that the arrow keys choose a tile, and that Enter uses the tool there.
- Seen: the whole draft is emptied, and the verdict is "Unfinished. There's no stone yet." Undo
  brings it back, but after a reload it's gone for good. If the last button pressed was "Copy
  chamber", Enter replaces the draft with a fresh copy, and if it was "Undo", Enter takes back an
  edit. After a tool's button or a width's, it does nothing: click "Post", press Up and Enter, and
  there's no post. In each case the arrows and the tools' own keys go on working on the floor.

**2. A double click on a chamber in the list walks the explorer, and can lose the chamber.**

- Input: at 1280 by 720, with nothing saved, open the list. Double-click the middle of "1. The First
  Step", with 0.15 s between the clicks.
- Right: The First Step at 0 steps, since the player has only chosen it. README.md says that
  choosing the chamber that you're in leaves your run as it is.
- Seen: the explorer walks to 1 west 1 north, the moon slides north, and the page says "The door
  can't be opened from here" at 2 steps. That run is saved, and is there after a reload. Undo takes
  it back. The Swing opens at 2 steps in the same way, and The Doorstop at 1 with 0.25 s between
  the clicks. All three happen at 1440 by 800 and 1920 by 950 too. By touch, a double tap lost The
  First Step at 360 by 640, and added a step to a run under way in Two Slopes at 390 by 844.

### For the owner to decide

Each of these was seen. README.md allows the first.

- **One step in an idle tab erases a long run.** Open The Sanctum in two tabs, take ten steps in
  one, and close it. The other's list marks no run, and choosing The Sanctum there shows 0 steps.
  One step then replaces the saved ten without a word, and nothing brings them back.
- **M edits the draft where the page says that it's for the sound.** In the workshop, the help and
  the sound button's tip still give M, but it moves the moon to the cursor and leaves the sound on.
- **Letter keys go by the letter, and not by the key.** With a Russian layout's key events, the D
  and Z keys did nothing.
