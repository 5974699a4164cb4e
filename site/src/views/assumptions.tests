import test_tabs { BrowserTab, css, open_tab, role }
import ../helpers { figures }
import ../towing/cargo { Cargo }
import ../towing/headroom { spare_height }
import ../towing/picks { Slot }
import ../towing/rig { Rig, all_rigs }
import ../towing/situation { Situation }
import ../towing/weights { Weights, steering_percent, weigh, whole_weight }

with test_tabs

test "a reason's number finds its rule" {
  tab = open_tab("/")
  tab.click("Ox heavy wrecker")
  expect tab.texts(css(".reasons small")) == ["Rule 3"]
  expect tab.texts(css(".rulebook li:nth-child(3)"))
    == ["Fit the lane. The Ox can't enter a narrow lane."]
}

test "rule 4 says that the lift comes before the dollies" {
  expect open_tab("/").has_text(css(".rulebook li:nth-child(4)"), "lift comes before the dollies")
}

test "the tables have the figures that the sums use" {
  tab = open_tab("/")
  tab.click("The trucks")
  expect tab.texts(css(".assumptions tbody tr:first-child td")).join(" | ")
    == "Terrier garage wrecker | 74 | 3,000 | 3,400 | 125 | 78 |  | 12 | 3,000 | 3,500 | 6"
  tab.click("The vehicles")
  expect tab.texts(css(".assumptions tbody tr:nth-child(2) td")).join(" | ")
    == "Wagon | all-wheel drive | 66 | 2,200 | 1,700 | 108 | 44 | 128"
}

test "every figure in the low garage's sums is given" {
  tab = open_tab("/")
  var given = List<Int>()
  for topic in tab.texts(role(:tab)) {
    tab.click(topic)
    given.extend(figures(tab, ".assumptions td"))
  }

  (steering, time, height) = ([6400, 1700, 80, 2200, 108, 210], [16, 3, 10], [66, 12, 128, 108])
  for sum in [steering[..], time[..], height[..]] {
    expect sum.filter(figure => not given.has(figure)) == []
  }
}

// Each figure in the tables, by the headings of its row and its column.
data Printed { cells: Map<(Text, Text), Int> }

fn Printed.new(tab: BrowserTab) -> Printed {
  var cells = Map<(Text, Text), Int>()
  for topic in tab.texts(role(:tab)) {
    tab.click(topic)
    headings = tab.texts(css(".assumptions thead th"))
    for row in 1..=tab.count(css(".assumptions tbody tr")) {
      texts = tab.texts(css(".assumptions tbody tr:nth-child({row}) td"))
      for i, text in texts {
        if text.replace(",", "").to_int() is some(figure) {
          cells[(texts[0], headings[i])] = figure
        }
      }
    }
  }

  Printed { cells }
}

fn Printed.at(self, row: Text, column: Text) -> Int {
  @cells.get((row, column)) else panic("“{column}” isn't given for “{row}”")
}

// The next three follow "The sums" as a driver would, with no figure but those in the tables.
fn Printed.weights(self, car: Text, cargo: Cargo, rig: Rig) -> Weights {
  truck = name_of(:truck(rig.truck))
  (wheelbase, place) = (@at(car, "Wheelbase, in"), cargo.stowage.label)
  distance = wheelbase * @at(place, "Share of the wheelbase, %") / 100 + @at(place, "Adds, in")
  aboard = if rig.handling == :aboard { cargo.load } else { 0 }
  gain = (aboard * distance).ceil_div(wheelbase)
  (front, rear) = (@at(car, "Front axle, lb") + aboard - gain, @at(car, "Rear axle, lb") + gain)
  (first, other) = if rig.end == :front { (front, rear) } else { (rear, front) }
  far = other + @at(name_of(:dollies(rig.dollies)), "Weighs, lb")
  (moment, carried, trailing) = if rig.truck == :camel {
    lead = @at(truck, "Deck lead, in")
    (first * lead - far * (wheelbase - lead), first + far, 0)
  } else {
    (-first * @at(truck, "Overhang, in"), first, far)
  }

  (empty_steering, empty_drive) = (@at(truck, "Steering axle, lb"), @at(truck, "Drive axle, lb"))
  steering = max(0, empty_steering + moment.floor_div(@at(truck, "Wheelbase, in")))
  drive = empty_steering + empty_drive + carried + cargo.load - aboard - steering
  Weights { steering, drive, trailing }
}

fn Printed.tallest(self, car: Text, cargo: Cargo, rig: Rig) -> Int {
  truck = name_of(:truck(rig.truck))
  height = @at(car, "Height, in") + if rig.handling == :aboard { cargo.box } else { 0 }
  if rig.winching is :drag | :turn {
    return height + @at(name_of(:skates(rig.skates)), "Raises, in")
  }

  (lift, wheelbase) = (@at(truck, "Raises, in"), @at(car, "Wheelbase, in"))
  if rig.truck == :camel { return max(@at(truck, "Height, in"), height + lift) }

  reach = if rig.end == :rear {
    @at(car, "Roof ends, in")
  } else {
    wheelbase - @at(car, "Roof starts, in")
  }

  dollies = @at(name_of(:dollies(rig.dollies)), "Raises, in")
  before = height + (lift * reach).ceil_div(wheelbase)
  after = height + dollies + ((lift - dollies) * reach).ceil_div(wheelbase)
  max(@at(truck, "Height, in"), max(before, after))
}

fn Printed.minutes(self, cargo: Cargo, rig: Rig) -> Int {
  gear =
    [Slot.truck, :dollies, :skates, :winching].sum(it => @at(name_of(it.choice_in(rig)), "Minutes"))
  if rig.handling == :aboard { return gear + @at("Leave it aboard", "Minutes") }
  box = if cargo.box > 0 { @at("Unloading a roof box", "Minutes") } else { 0 }
  gear + cargo.load / 50 * @at("Unloading each 50 lb", "Minutes") + box
}

const cargoes = [
  Cargo {},
  Cargo { box: 1 },
  Cargo { load: 50, stowage: :hitch },
  Cargo { load: 650, stowage: :cabin, box: 10 },
  Cargo { load: 1200, stowage: :trunk },
  Cargo { load: 1200, stowage: :hitch, box: 24 },
]

test "a driver gets every weight, headroom and time from the tables alone" {
  set_time_limit(120s)
  printed = Printed(open_tab("/"))
  cargo = cargoes[each(0..cargoes.size)]
  for vehicle in Vehicle.all {
    garage = Situation { vehicle, place: :garage, cargo }
    for rig in all_rigs() {
      weights = printed.weights(vehicle.label, cargo, rig)
      empty = printed.at(name_of(:truck(rig.truck)), "Steering axle, lb")
      expect weights == weigh(garage, rig)
      expect weights.steering * 100 / empty == steering_percent(garage, rig)
      expect weights.steering + weights.drive + weights.trailing == whole_weight(garage, rig)
      expect garage.roof - printed.tallest(vehicle.label, cargo, rig) == spare_height(garage, rig)
      expect printed.minutes(cargo, rig) == rig.minutes(cargo)
    }
  }
}

test "the sums say how the figures combine, and which way they're rounded" {
  tab = open_tab("/")
  tab.click("The sums")
  sums = tab.texts(css(".sums li"))
  expect sums.size == 17
  expect sums[12].contains("the load × its distance ÷ the vehicle's wheelbase, rounded up.")
  expect sums[2].starts_with(
    "Steering axle, with a deck. Its empty weight + (the first axle × the deck lead − the other axle "
      + "× (the vehicle's wheelbase − the deck lead)) ÷ the truck's wheelbase, rounded down."
  )
  expect sums[7].starts_with(
    "Height on a wheel-lift. The vehicle's height + what the truck raises it × the span ÷ the "
      + "vehicle's wheelbase, rounded up."
  )
}

test "rule 20 and the limits on cargo are given" {
  tab = open_tab("/")
  expect tab.texts(css(".rulebook li:nth-child(20)"))
    == ["Unload only what's there. With no cargo, there's nothing to unload."]
  tab.click("The cargo")
  expect figures(tab, ".limits") == [1200, 50, 24]
}
