// The sprites and the colors.
import ./bookings { TimeOfDay }
import ./picture { Ink, Sprite }

pub const soda_ink: Ink = 208
pub const foam_ink: Ink = 230
pub const glass_ink: Ink = 152
pub const black_ink: Ink = 16
pub const white_ink: Ink = 231
pub const red_ink: Ink = 196
pub const yellow_ink: Ink = 220
pub const light_green_ink: Ink = 120
pub const brick_ink: Ink = 124
pub const metal_ink: Ink = 245
pub const street_ink: Ink = 235

// `sky` runs from the horizon up.
pub data Palette {
  sky: [Ink; 5],
  sun: Ink,
  far_town: Ink,
  walls: [Ink; 3],
  roof: Ink,
  windows: [Ink; 2],
}

pub fn palette(time_of_day: TimeOfDay) -> Palette {
  match time_of_day {
    :morning => Palette {
      sky: [195, 153, 117, 117, 111],
      sun: 229,
      far_town: 110,
      walls: [131, 137, 95],
      roof: 238,
      windows: [24, 67],
    }
    :sunset => Palette {
      sky: [216, 210, 168, 132, 97],
      sun: 222,
      far_town: 96,
      walls: [53, 236, 52],
      roof: 181,
      windows: [221, 234],
    }
    :night => Palette {
      sky: [61, 61, 19, 18, 17],
      sun: 254,
      far_town: 234,
      walls: [239, 60, 23],
      roof: 250,
      windows: [228, 235],
    }
  }
}

pub table ink_of(letter: u8) -> Ink? {
  'r'  => red_ink
  'w'  => white_ink
  'y'  => yellow_ink
  'o'  => soda_ink
  'k'  => black_ink
  'm'  => metal_ink
  's'  => 223  // skin
  'b'  => 27   // trousers
  'g'  => 28   // green paint
  'd'  => 94   // wood
  'p'  => 171  // the customer's gown
  else => none
}

// The digits are the thirds of the bottle on the courier's back.
pub const courier_torso: Sprite = [
  "..rrrr.",
  ".wsss..",
  "33yyy..",
  "22yyys.",
  "11bbb..",
]

pub const standing_legs: Sprite = ["..b.b.."]
pub const running_legs: [Sprite; 2] = [[".b...b."], ["...b..."]]
pub const flying_legs: Sprite = [".b..b.."]

pub const shop: Sprite = [
  "rwrwrwrwrwrwrw",
  "rwrwrwrwrwrwrw",
  "d...........d.",
  "d.w.w.w.....d.",
  "d.o.o.o.....d.",
  "d.o.o.o.....d.",
  "ddddddddddddd.",
  "ddddddddddddd.",
]

pub const flat: Sprite = [
  "......rrrrrrrr......",
  "...rrrrrrrrrrrrrr...",
  "rrrrrrrrrrrrrrrrrrrr",
  "wwwwwwwwwwwwwwwwwwww",
  "wgggggwwwwwwwwwwwwww",
  "wgggggwwwyydyywwwwww",
  "wgggggwwwyydyywwwwww",
  "wgggggwwwdddddwwwwww",
  "wgygggwwwyydyywwwwww",
  "wgggggwwwwwwwwwwwwww",
  "wgggggwwwwwwwwwwwwww",
]

// The customer stands in the doorway, holding the bottle out.
pub const customer: Sprite = [
  ".kkkkk",
  ".kmmmk",
  ".ksssk",
  "wksssk",
  "ospppk",
  "okpppk",
  ".kpppk",
]

pub const trash_heap: Sprite = [".k.mk.", "gggggg", "gggggg"]
pub const sun: Sprite = [".xxx.", "xxxxx", "xxxxx", "xxxxx", ".xxx."]
