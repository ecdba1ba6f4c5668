// The temple's chambers, in the order that they're played. plan.stet says how to read the plans.
import ./plan
import ./room { Room }

// `par` is the fewest steps that open the door. Its best and its run are saved under `key`.
// `Library.name_of` gives the name that a player sees.
pub data Chamber { key: Text, advice: Text, par: Int, start: Room }

pub const chambers: List<Chamber> = [
  Chamber {
    key: "The First Step",
    advice: "Walk east, over the orange line, to tip the floor. When the moon has locked, walk back to level it.",
    par: 4,
    start: plan.read(5, """
      . . . . .
      M . . m .
      . . @ . .
      . . . . .
      . . . . .
      """),
  },
  Chamber {
    key: "Two Slopes",
    advice: "A stone adds to the sum as well. The farther it slides, the farther you must go to turn it.",
    par: 8,
    start: plan.read(5, """
      . . . . M
      . . . . .
      . # @ # .
      . . . . .
      m . . . .
      """),
  },
  Chamber {
    key: "Counterweight",
    advice: "A locked stone still weighs on the floor. To open the door, stand across the pivot from it.",
    par: 8,
    start: plan.read(4, """
      # . . . p
      . P . . .
      . . @ . .
      . . . . .
      . . . . #
      """),
  },
  Chamber {
    key: "Sun and Moon",
    advice: "Every loose stone slides at once, and passes over any symbol but its own.",
    par: 8,
    start: plan.read(5, """
      . . . . .
      . . # . .
      . . @ . .
      M . # . .
      m s . S .
      """),
  },
  Chamber {
    key: "The Doorstop",
    advice: "A sliding stone stops when it meets you. Sometimes there's nothing else to stop it.",
    par: 11,
    start: plan.read(4, """
      . . # . .
      . . . . .
      . S @ . .
      . . . . .
      . . # s .
      """),
  },
  Chamber {
    key: "The Swing",
    advice: "When both sums are past the mark, a stone that jams on one slope turns down the other.",
    par: 9,
    start: plan.read(5, """
      . . . . .
      . . . . #
      M . @ . .
      # . . . .
      . s S m .
      """),
  },
  Chamber {
    key: "Single File",
    advice: "Light stones are easy to turn. Keep them moving.",
    par: 12,
    start: plan.read(5, """
      m . L M .
      . # . # .
      . . @ . .
      . # . # .
      . . . . l
      """),
  },
  Chamber {
    key: "The Long Hall",
    advice: "A wider floor gives you a longer lever. It gives the stones one too.",
    par: 14,
    start: plan.read(7, """
      . M m . . . .
      # . # . . . .
      . # . . . . .
      . . . @ . . .
      . . . . . # .
      . . . . # S #
      . . s . . . .
      """),
  },
  Chamber {
    key: "Dead Weight",
    advice: "Once the peak is locked, it will lean on every move that you make.",
    par: 15,
    start: plan.read(6, """
      . . . . . . .
      . . . . . . p
      . # . . # . .
      # . P @ . . #
      . . # . . # M
      . . . . . . m
      . . . . . . .
      """),
  },
  Chamber {
    key: "The Watchers",
    advice: "Together, these two are nearly as heavy as you. Don't let them both reach the same rim.",
    par: 19,
    start: plan.read(6, """
      . . . # . # .
      # . . . . # .
      . . . . . . .
      . . . @ . . .
      E . s . e . S
      . # . . . . #
      . # . # . . .
      """),
  },
  Chamber {
    key: "Tight Fit",
    advice: "Three stones share a small floor, and you're in their way. Make that count.",
    par: 20,
    start: plan.read(4, """
      . . M . l
      . S s # .
      . L @ . .
      . # . . .
      m . . . .
      """),
  },
  Chamber {
    key: "Three Winds",
    advice: "One step can set off a long run. Look before you take it.",
    par: 18,
    start: plan.read(6, """
      . . # . . . .
      . # l . # M .
      . . . s . . .
      . S . @ . L .
      m . . . . . .
      . . # . . # .
      . . . . # . .
      """),
  },
  Chamber {
    key: "Outweighed",
    advice: "The stones outweigh you now, so set them against each other.",
    par: 24,
    start: plan.read(5, """
      . . # # . . M
      . . . P p . .
      . # . . . . .
      # . s @ . . #
      . . . . . # .
      . S . . . m .
      . . . # # . .
      """),
  },
  Chamber {
    key: "Procession",
    advice: "Each stone that locks is one fewer to steer, and one more to balance.",
    par: 28,
    start: plan.read(6, """
      . . . . . . #
      S . l s . . .
      # # m # . . .
      . . . @ . . L
      . . . # M # #
      . . . . . . .
      # E . . e . .
      """),
  },
  Chamber {
    key: "Colonnade",
    advice: "The posts are all that keep these stones within reach.",
    par: 31,
    start: plan.read(8, """
      # s . . . . . . .
      . . # . . . . . .
      . . S . . # l . .
      . . . . . # . . #
      . # . # @ # . # .
      # . . # . p P . .
      . . . # . . . . .
      . . . . . . # . .
      . . . . . . . L #
      """),
  },
  Chamber {
    key: "The Sanctum",
    advice: "All five stones wait here, and beyond them is the last door.",
    par: 36,
    start: plan.read(7, """
      . . # . # . . . #
      E e # . . . # # .
      . . . # # M l . .
      . . . . S . m . .
      . . . . @ . . . s
      p . . . . . . . .
      . . . . # # . . .
      . # # . . P # . .
      # L . . # . # . .
      """),
  },
]
