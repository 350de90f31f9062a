// The evening's furniture, in the order that it's built. Each design's places are listed a row at a
// time from the floor up, and its panels name them by position, counting from 0.
import ./furniture { Design, Look, Panel }

pub const designs: List<Design> = [wardrobe, clock, horse, dresser, bookcase, wine_rack, heart]

fn panel(look: Look, corners: [Size]) -> Panel { Panel { look, corners } }

const wardrobe = Design {
  name: "VINGLA",
  meaning: "to wobble",
  kind: "wardrobe",
  paint: "#7fa9c9",
  aids: :everything,
  beat: 2800ms,
  places: [
    (-60, 0), (0, 0), (60, 0),
    (-70, 50), (4, 58), (68, 46),
    (-60, 152), (-4, 144), (74, 156),
    (-74, 198), (4, 214), (64, 202),
  ],
  panels: [
    panel(:drawer, [0, 1, 4, 3]),
    panel(:drawer, [1, 2, 5, 4]),
    panel(:left_door, [3, 4, 7, 6]),
    panel(:right_door, [4, 5, 8, 7]),
    panel(:hatbox, [6, 7, 10, 9]),
    panel(:hatbox, [7, 8, 11, 10]),
  ],
}

const clock = Design {
  name: "TYSTNAD",
  meaning: "silence",
  kind: "grandfather clock",
  paint: "#c98f7f",
  aids: :wobble,
  beat: 2600ms,
  places: [
    (-52, 0), (52, 0),
    (-34, 46), (60, 52),
    (-52, 98), (32, 94),
    (-30, 142), (50, 138),
    (-42, 200), (54, 198),
    (8, 226),
  ],
  panels: [
    panel(:drawer, [0, 1, 3, 2]),
    panel(:books, [2, 3, 5, 4]),
    panel(:pendulum, [4, 5, 7, 6]),
    panel(:dial, [6, 7, 9, 8]),
    panel(:bare, [8, 9, 10]),
  ],
}

const horse = Design {
  name: "ENVIS",
  meaning: "stubborn",
  kind: "sideboard, or horse",
  paint: "#e0785a",
  aids: :count,
  beat: 2500ms,
  places: [
    (-82, 0), (44, 0),
    (-96, 62), (-48, 56), (10, 62), (60, 58),
    (-90, 120), (-42, 110), (4, 120), (56, 114),
    (16, 190), (56, 162),
    (104, 150), (62, 214),
  ],
  panels: [
    panel(:bare, [0, 3, 2]),
    panel(:bare, [1, 5, 4]),
    panel(:drawer, [2, 3, 7, 6]),
    panel(:flower, [3, 4, 8, 7]),
    panel(:drawer, [4, 5, 9, 8]),
    panel(:flower, [8, 9, 11, 10]),
    panel(:eye, [11, 12, 13, 10]),
  ],
}

const dresser = Design {
  name: "NÄHÄ",
  meaning: "fine, then",
  kind: "dressing table",
  paint: "#93a3b3",
  aids: :count,
  beat: 2400ms,
  places: [
    (-104, 0), (-52, 0), (48, 0), (102, 0),
    (-90, 54), (-36, 62), (36, 58), (92, 52),
    (-100, 112), (-32, 106), (34, 110), (100, 108),
    (-58, 172), (2, 216), (60, 168),
  ],
  panels: [
    panel(:drawer, [0, 1, 5, 4]),
    panel(:drawer, [2, 3, 7, 6]),
    panel(:left_door, [4, 5, 9, 8]),
    panel(:drawer, [5, 6, 10, 9]),
    panel(:right_door, [6, 7, 11, 10]),
    panel(:mirror, [9, 10, 14, 13, 12]),
  ],
}

const bookcase = Design {
  name: "SURA",
  meaning: "to sulk",
  kind: "top-heavy bookcase",
  paint: "#b58a66",
  aids: :count,
  beat: 2300ms,
  places: [
    (-38, 0), (38, 0),
    (-96, 78), (-30, 64), (30, 70), (96, 60),
    (-100, 138), (-36, 130), (36, 138), (92, 124),
    (-28, 198), (30, 206), (100, 190),
  ],
  panels: [
    panel(:drawer, [0, 1, 4, 3]),
    panel(:books, [2, 3, 7, 6]),
    panel(:hatbox, [3, 4, 8, 7]),
    panel(:books, [4, 5, 9, 8]),
    panel(:books, [7, 8, 11, 10]),
    panel(:plant, [8, 9, 12, 11]),
  ],
}

const wine_rack = Design {
  name: "SKÅL",
  meaning: "cheers",
  kind: "wine rack",
  paint: "#d9b25f",
  aids: :count,
  beat: 2200ms,
  places: [
    (-50, 0), (50, 0),
    (-96, 32), (0, 34), (98, 30),
    (-100, 92), (2, 90), (96, 94),
    (-50, 122), (52, 124),
    (-46, 184), (2, 216), (50, 182),
  ],
  panels: [
    panel(:bottles, [0, 3, 6, 8, 5, 2]),
    panel(:bottles, [1, 4, 7, 9, 6, 3]),
    panel(:bottles, [6, 9, 12, 11, 10, 8]),
  ],
}

const heart = Design {
  name: "FÖRLÅT",
  meaning: "sorry",
  kind: "cabinet for two",
  paint: "#e58a9b",
  aids: :unaided,
  beat: 2400ms,
  places: [
    (-26, 0), (26, 0),
    (-72, 58), (0, 72), (72, 56),
    (-106, 132), (-46, 120), (0, 166), (48, 118), (106, 134),
    (-90, 194), (-38, 208), (40, 210), (92, 192),
  ],
  panels: [
    panel(:drawer, [0, 1, 4, 3, 2]),
    panel(:left_door, [2, 3, 6, 5]),
    panel(:letter, [3, 8, 7, 6]),
    panel(:right_door, [3, 4, 9, 8]),
    panel(:flower, [6, 7, 11, 10, 5]),
    panel(:flower, [8, 9, 13, 12, 7]),
  ],
}
