// The pages of story that interrupt the game.

pub data Page { title: Text, paragraphs: List<Text> }

pub const opening = Page {
  title: "Never on a Monday",
  paragraphs: [
    "The time machine in your attic at No. 9 has a cracked flywheel. Every Sunday at midnight it throws you to Tuesday morning.",
    "The new flywheel came in a crate, on a Monday, so the bank is holding it. Your landlady threw out the claim ticket. And the trash collector, the bank clerk, the gardener and the movers all work one day a week. Guess which.",
    "Look around town. Relabel boxes, leave notes, prop gates. Then sleep, go and see what Monday made of it, and get that crate into the attic.",
  ],
}

pub fn welcome_back(day_and_time: Str, mondays_missed: Int) -> Page {
  Page {
    title: "Never on a Monday",
    paragraphs: [
      "It's {day_and_time}, with {mondays_missed.with_noun("Monday", "Mondays")} missed.",
      "Space goes on with this game, and n starts a new one.",
    ],
  }
}

const first_waking = "Monday has been and gone. As you walk, your map marks in yellow whatever you see that has changed since Sunday, and Tab goes through it. A worker notices only what's on or beside his footprints. If you guessed wrong, press u to take the Monday back."

const jumps = [
  "Midnight. The machine clears its throat, and the ceiling turns inside out.",
  "Midnight. There's a smell of warm pennies, and your ears pop.",
  "Midnight. You get halfway through a sneeze, and finish it thirty hours later.",
  "Midnight. The tea that you just poured has grown a skin.",
]

pub fn jump(mondays_missed: Int) -> Page {
  waking: Text = if mondays_missed == 1 {
    first_waking
  } else {
    "That makes {mondays_missed} Mondays. Go and see what they did."
  }

  Page { title: "Tuesday", paragraphs: [jumps[(mondays_missed - 1) % jumps.size], waking] }
}

pub fn mended(mondays_missed: Int) -> Page {
  Page {
    title: "The flywheel",
    paragraphs: [
      "Under the straw lies a brass wheel, addressed quite plainly to No. 9. It drops onto the spindle, and the machine settles into a purr.",
      "Perfect strangers ran your errand in {mondays_missed} Mondays, and not one of them knew it. Sleep once more, and you can see how it's done.",
    ],
  }
}

pub const first_monday = Page {
  title: "Monday",
  paragraphs: [
    "Midnight comes, and nothing happens. Then it gets light.",
    "Somewhere down the street a cart rattles. So this is Monday. People have told you such terrible things about it.",
    "You've won. Go down and watch: today the clock runs by itself.",
  ],
}
