// The village's places and people. Every village has the same ones, in a language of its own.

pub data Home { title: Str, waiting: Str, welcome: Str }

// `meanings` has one for each example that the street may have.
pub data Place { name: Str, arrival: Str, meanings: [Str; 10], homes: List<Home> }

pub const opening = [
  "In the third dry summer, the reservoir gives back a roof, and then a street.",
  "The families have come to claim their houses. But the signs were carved centuries ago, and nobody knows their own name in the old speech.",
  "You have a few old words, and what they are today. Work out how the sounds changed, and call each name as it's said now.",
  "One letter is one sound. Every word went through the same changes, in the same order, and you'll have seen each change before a sign needs it.",
]

pub const closing = "Night comes, and there's a lamp in every window. The rain will be back, and so will the water. But the names are written down now, the old beside the new."

pub const places: List<Place> = [
  Place {
    name: "Ridge Road",
    arrival: "Three roofs stand clear of the water, steaming in the sun. So far, only one thing about the old speech seems strange.",
    meanings: ["hill", "wind", "sheep", "stone", "lark", "cloud", "gate", "thorn", "path", "wool"],
    homes: [
      Home {
        title: "The shepherd's hut",
        waiting: "An old man waits with a dog that has never seen a sheep.",
        welcome: "He lifts his head. The dog is through the door before him.",
      },
      Home {
        title: "The toll house",
        waiting: "Two sisters have been arguing since dawn about which house it was.",
        welcome: "They both answer at once, and both say that they knew it.",
      },
      Home {
        title: "The lookout",
        waiting: "A woman has a key that has fitted nothing for sixty years.",
        welcome: "There's no door left. She turns the key in the air, and goes in.",
      },
    ],
  },
  Place {
    name: "Orchard Lane",
    arrival: "The water slips off a lane of black apple trees. Two more changes show in the words here, and the first one still holds.",
    meanings: [
      "apple", "bee", "ladder", "root", "honey", "plum", "basket", "leaf", "frost", "seed",
    ],
    homes: [
      Home {
        title: "The cider press",
        waiting: "A man in a city coat stands a little apart from the others.",
        welcome: "Nobody has said it properly since his mother. He takes off the coat.",
      },
      Home {
        title: "The beekeeper's",
        waiting: "A girl has been sent by her grandfather, who can't manage the slope.",
        welcome: "She shouts it up the hill, and a walking stick waves back.",
      },
      Home {
        title: "The grafter's cottage",
        waiting: "A couple have brought a sapling in a bucket.",
        welcome: "It's a cutting of a cutting of the dead tree by the step.",
      },
      Home {
        title: "The nursery",
        waiting: "A very tall man is looking at a very low doorway.",
        welcome: "His height at six is still notched in the frame. He kneels to it.",
      },
    ],
  },
  Place {
    name: "Market Street",
    arrival: "Cobbles, and a drowned weighing scale. There's one new change here, and it's older than one you know. What it makes may be changed again.",
    meanings: ["salt", "coin", "bread", "cloth", "scale", "debt", "egg", "knife", "thread", "cart"],
    homes: [
      Home {
        title: "The bakery",
        waiting: "Eleven cousins have come in one van.",
        welcome: "All eleven cheer. There's a pike's skeleton in the oven.",
      },
      Home {
        title: "The tailor's",
        waiting: "A woman keeps smoothing a photograph of a shop window.",
        welcome: "She holds it up, and steps back until the edges meet.",
      },
      Home {
        title: "The inn",
        waiting: "Three old men say that they're only here to watch.",
        welcome: "One of them clears his throat. The others still owe his father money.",
      },
      Home {
        title: "The salt store",
        waiting: "A student has only ever seen her family's village on a chart of depths.",
        welcome: "She writes both spellings on the back of her hand.",
      },
    ],
  },
  Place {
    name: "Bell Square",
    arrival: "The bell comes up green, with its tongue tied. There are two new changes in the square, and one clears the way for the other.",
    meanings: ["bell", "candle", "song", "vow", "book", "dove", "ash", "dawn", "chalk", "ring"],
    homes: [
      Home {
        title: "The schoolhouse",
        waiting: "The last teacher's son has brought the last register.",
        welcome: "\"Present,\" he says, and then has to sit down.",
      },
      Home {
        title: "The ringer's house",
        waiting: "A woman says that she has heard the bell on still nights, all her life.",
        welcome: "She goes up to cut the rope from its tongue.",
      },
      Home {
        title: "The midwife's",
        waiting: "Half the people on the bank were born in this room. One of them lived here.",
        welcome: "The crowd makes way for her, as it did for her mother.",
      },
      Home {
        title: "The chandlery",
        waiting: "A boy is asleep on his father's shoulders.",
        welcome: "He wakes at the name, and thinks that he's in trouble.",
      },
    ],
  },
  Place {
    name: "Mill Race",
    arrival: "The wheel is still on its axle. Some words here seem to have escaped a change that you know. They haven't. A change can come too late for another.",
    meanings: ["wheel", "flour", "eel", "reed", "weir", "otter", "sack", "moss", "net", "mud"],
    homes: [
      Home {
        title: "The mill",
        waiting: "The family that wouldn't leave until the water reached the stairs.",
        welcome: "They go straight up. The kettle is where they left it.",
      },
      Home {
        title: "The dyer's",
        waiting: "A man has flown a long way, and has only ten words of the language.",
        welcome: "This is one of the ten.",
      },
      Home {
        title: "The eel-catcher's",
        waiting: "An engineer who worked on the dam has kept at the back all week.",
        welcome: "It's her name. Someone takes her arm on the wet steps.",
      },
    ],
  },
  Place {
    name: "The Old Ford",
    arrival: "The river is back in its own bed, among the first houses ever built here. One change is left, and it sets off a chain of others.",
    meanings: [
      "river", "hearth", "mother", "rain", "heron", "oar", "well", "night", "name", "home",
    ],
    homes: [
      Home {
        title: "The ferry house",
        waiting: "A great-grandmother is carried down in a kitchen chair.",
        welcome: "\"You took your time,\" she says.",
      },
      Home {
        title: "The well house",
        waiting: "Twins have brought their father's ashes in a tea tin.",
        welcome: "The well is running clear. They stay there a long while.",
      },
      Home {
        title: "The first house",
        waiting: "Nobody has come for this one. There's only you, and the sign.",
        welcome: "You say it, and then again, slowly. It's what your grandmother called you.",
      },
    ],
  },
]
