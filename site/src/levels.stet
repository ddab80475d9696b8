// The displays, in the order that they're played.
import ./aim { Aim }
import ./filling { rows_of }
import ./level { Level }

pub const levels: List<Level> = [
  Level {
    title: "Top of the Heap",
    advice: "Draw a tomato back level with the bruised one on top, and let go. Don't be shy about it.",
    rows: rows_of("x-oo-ooo"),
    basket: [:small, :medium, :medium, :large],
    solution: [Aim { girth: :medium, height: 32, strength: 60 }],
  },
  Level {
    title: "The Far End",
    advice: "Hit the near end of the row. The blow goes through, and the whole row shuffles along.",
    rows: rows_of("o-fx-ooo"),
    basket: [:small, :medium, :large, :large],
    solution: [Aim { girth: :large, height: 18, strength: 60 }],
  },
  Level {
    title: "Mind the Gap",
    advice: "Somebody's bought the top one. Swap the bad one, then lob another up there, gently.",
    rows: rows_of("g-ox-ooo-oooo"),
    basket: [:small, :medium, :medium, :large],
    solution: [
      Aim { girth: :large, height: 34, strength: 60 },
      Aim { girth: :small, height: 54, strength: 20 },
    ],
  },
  Level {
    title: "Handle with Care",
    advice: "The dark ones are soft. A big, slow tomato shoves harder and bruises less than a quick one.",
    rows: rows_of("o-sx-ooo-oooo"),
    basket: [:small, :medium, :large, :large],
    solution: [Aim { girth: :large, height: 34, strength: 50 }],
  },
  Level {
    title: "Along the Counter",
    advice: "Roll one in at the very bottom. The side will slide down, so keep one for the top.",
    rows: rows_of("o-oo-oox"),
    basket: [:small, :small, :medium, :medium],
    solution: [
      Aim { girth: :medium, height: 0, strength: 75 },
      Aim { girth: :small, height: 34, strength: 25 },
    ],
  },
  Level {
    title: "The Wrong End",
    advice: "It's on your side this time. One throw moves it along, and the next sees it off.",
    rows: rows_of("o-xo-ooo-oooo"),
    basket: [:small, :medium, :medium, :large, :large],
    solution: [
      Aim { girth: :medium, height: 32, strength: 85 },
      Aim { girth: :large, height: 32, strength: 60 },
    ],
  },
  Level {
    title: "Two of a Kind",
    advice: "Two bad ones, and I'm still not taking it apart.",
    rows: rows_of("x-ox-ooo-oooo"),
    basket: [:small, :small, :medium, :large],
    solution: [
      Aim { girth: :medium, height: 50, strength: 60 },
      Aim { girth: :large, height: 32, strength: 60 },
    ],
  },
  Level {
    title: "Landslide",
    advice: "That row carries too much to shift. Pop the end one out, and let the others slide down.",
    rows: rows_of("o-oo-oox-oooo"),
    basket: [:small, :small, :medium, :medium],
    solution: [
      Aim { girth: :medium, height: 16, strength: 65 },
      Aim { girth: :small, height: 50, strength: 25 },
    ],
  },
  Level {
    title: "Overripe",
    advice: "These should have sold on Tuesday. Look at what each can take before you throw.",
    rows: rows_of("o-ss-vsx-oooo-ooooo"),
    basket: [:small, :small, :medium, :large],
    solution: [
      Aim { girth: :large, height: 34, strength: 35 },
      Aim { girth: :small, height: 68, strength: 25 },
    ],
  },
  Level {
    title: "Saturday Rush",
    advice: "There's a queue forming. Think about which one should go first.",
    rows: rows_of("x-oo-oox-oooo-ooooo"),
    basket: [:small, :medium, :medium, :medium, :large],
    solution: [
      Aim { girth: :medium, height: 66, strength: 60 },
      Aim { girth: :medium, height: 32, strength: 65 },
      Aim { girth: :small, height: 68, strength: 25 },
    ],
  },
  Level {
    title: "Deep Trouble",
    advice: "The pale ones are hard as apples. You can really lean into those.",
    rows: rows_of("o-ox-ooo-fffx-ooooo"),
    basket: [:small, :medium, :medium, :large, :large],
    solution: [
      Aim { girth: :large, height: 48, strength: 65 },
      Aim { girth: :medium, height: 16, strength: 80 },
      Aim { girth: :small, height: 70, strength: 20 },
    ],
  },
  Level {
    title: "The Harvest Show",
    advice: "The judges come at noon, and this is the tallest I've ever built. No pressure.",
    rows: rows_of("x-sx-ooo-osox-oosoo-fooofo"),
    basket: [:small, :small, :medium, :medium, :large, :large],
    solution: [
      Aim { girth: :small, height: 82, strength: 70 },
      Aim { girth: :large, height: 64, strength: 55 },
      Aim { girth: :medium, height: 33, strength: 75 },
      Aim { girth: :small, height: 86, strength: 20 },
    ],
  },
]
