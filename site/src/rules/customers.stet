// The people who come to the shop: twelve villagers, and after them no end of visitors.
import random
import ./frame { Feature }
import ./parts { Temper }

// `shove` is how hard the slouch racks the legs sideways, as a fraction of the weight.
pub table Slouch | habit: Str               | shove: F64 {
  upright        | "sits bolt upright"      | 0.00
  leaning        | "leans well back"        | 0.06
  perching       | "perches on the edge"    | 0.03
  listing        | "lists to one side"      | 0.06
  fidgety        | "can't keep still"       | 0.16
  sprawled       | "sprawls along the seat" | 0.02
}

pub type Hat = bare | bun | cap | topper | bonnet | beret

pub type Centimeters = Int where 100 <= it <= 220
pub type Kilos = Int where 15 <= it <= 160

pub data Customer {
  name: Text,
  greeting: Text,
  height: Centimeters,
  kilos: Kilos,
  slouch: Slouch,
  wish: Feature? = none,
  hat: Hat = :bare,
  coat_hue: Int = 0,
  complexion: Int = 0,
}

// What follows is in millimeters, like the chairs. The least sizes are whole centimeters, so that
// the figure that a customer asks for is exactly the one that will do.
pub fn Customer.best_seat_height(self) -> Int { @height * 255 / 100 }
pub fn Customer.best_seat_depth(self) -> Int { @height * 240 / 100 }
pub fn Customer.hip_width(self) -> Int { (25 + @kilos * 7 / 40) * 10 }

pub fn Customer.least_seat_width(self) -> Int {
  if @slouch == :sprawled { max(@height / 2 * 10, @hip_width()) } else { @hip_width() }
}

pub fn Customer.least_back_height(self) -> Int {
  if @slouch == :leaning { @height * 22 / 100 * 10 } else { 0 }
}

// How many coats of polish it takes before a chair will go home with someone who sits this way.
pub table coats_to_win_over(temper: Temper, slouch: Slouch) -> Int {
  :placid | :upright or :leaning              => 0
  :placid | :fidgety                          => 2
  :frisky | :fidgety or :perching             => 0
  :frisky | :upright                          => 2
  :proud  | :upright or :perching             => 0
  :proud  | :sprawled or :listing             => 2
  :doting | :leaning or :sprawled or :listing => 0
  :doting | :perching                         => 2
  _       | _                                 => 1
}

table Villager | title: Str | height: Centimeters | kilos: Kilos | slouch: Slouch | wish: Feature?
    | hat: Hat | coat_hue: Int | complexion: Int {
  pim     | "Miss Pim"         | 168 | 58  | :upright  | none        | :bun    | 200 | 0
  alfie   | "Young Alfie"      | 120 | 24  | :fidgety  | :three_legs | :cap    | 45  | 2
  thrupp  | "Colonel Thrupp"   | 184 | 108 | :leaning  | none        | :topper | 2   | 0
  heron   | "Mr. Heron"        | 204 | 78  | :perching | none        | :topper | 215 | 3
  oake    | "Granny Oake"      | 150 | 56  | :leaning  | :rockers    | :bonnet | 285 | 1
  lisle   | "Dr. Lisle"        | 178 | 74  | :listing  | :arms       | :bare   | 165 | 2
  dot     | "Dot the Milkmaid" | 163 | 76  | :perching | :three_legs | :bonnet | 205 | 0
  tom     | "Tom Anvil"        | 194 | 142 | :upright  | :arms       | :bare   | 25  | 3
  quill   | "Perpetua Quill"   | 180 | 63  | :sprawled | none        | :beret  | 330 | 1
  bracken | "Keeper Bracken"   | 162 | 90  | :fidgety  | :antlers    | :cap    | 105 | 0
  stork   | "Parson Stork"     | 200 | 86  | :leaning  | :rockers    | :bare   | 250 | 1
  mayor   | "Mayor Plumb"      | 160 | 128 | :listing  | :antlers    | :topper | 305 | 2
}

table greeting(villager: Villager) -> Str {
  :pim     => "Something sensible, please. I have sums to mark."
  :alfie   => "I want a three-legged one. I promise I'll sit still."
  :thrupp  => "I intend to lean back and tell you about the war."
  :heron   => "I shan't stay. I never do. Have you anything tall?"
  :oake    => "It must rock, dear, and it mustn't answer back."
  :lisle   => "I listen to patients on one elbow. Give me somewhere to put it."
  :dot     => "Three legs for a cobbled byre, and I do lean in to my work."
  :tom     => "Broke the last four. I'd like one with arms."
  :quill   => "One can't write verse sitting up."
  :bracken => "Never shot a stag in my life. A chair could keep up appearances."
  :stork   => "Is there such a thing as a tall rocker? I live in hope."
  :mayor   => "The town requires a throne. With antlers. For me."
}

pub const villager_count = Villager.all.size

// Visitors' heights are in centimeters, and their builds in kilograms to the square meter of
// height.
pub const shortest_visitor = 140
pub const tallest_visitor = 205
pub const slightest_build = 19
pub const heaviest_build = 34

pub fn kilos_of(height: Centimeters, build: Int) -> Int { height * height * build / 10_000 }

// Customers are numbered in the order that they come, and a number always gives the same person.
pub fn customer(number: Size) -> Customer {
  // A visitor has one of the bodies that studbook.tests finds a chair for.
  claim if number >= villager_count {
    shortest_visitor <= result.height <= tallest_visitor
      and kilos_of(result.height, slightest_build) <= result.kilos
      and result.kilos <= kilos_of(result.height, heaviest_build)
  }

  villager = Villager.all.get(number) else return visitor(number)
  Customer {
    name: villager.title,
    greeting: greeting(villager),
    height: villager.height,
    kilos: villager.kilos,
    slouch: villager.slouch,
    wish: villager.wish,
    hat: villager.hat,
    coat_hue: villager.coat_hue,
    complexion: villager.complexion,
  }
}

const titles = ["Captain", "Aunt", "Professor", "Cousin", "Judge", "Nurse", "Uncle"]

const surnames = [
  "Fenn", "Osei", "Marlow", "Tansy", "Ito", "Grubb", "Vane", "Okoro", "Pell", "Rao", "Thistle",
]

const visitors_greetings = [
  "We've heard of your chairs three valleys away.",
  "I came on the morning coach, and I haven't sat down since.",
  "My last chair ran off with a table.",
  "They told me at the inn that yours don't bite.",
]

fn visitor(number: Size) -> Customer {
  var rng = random.new(number)
  height = rng.between(shortest_visitor, tallest_visitor)
  Customer {
    name: "{titles[number % titles.size]} {surnames[number % surnames.size]}",
    greeting: visitors_greetings[number % visitors_greetings.size],
    height,
    kilos: kilos_of(height, rng.between(slightest_build, heaviest_build)),
    slouch: Slouch.all[rng.below(Slouch.all.size)],
    wish: Feature.all.get(rng.below(2 * Feature.all.size)),
    hat: Hat.all[rng.below(Hat.all.size)],
    coat_hue: rng.below(360),
    complexion: rng.below(4),
  }
}
