// Everything that the page takes for granted, so that a driver can check its sums.
import fields
import extra/data_table { column }
import widgets/tabs
import ../towing/cargo {
  Handling, Stowage, heaviest_load, load_step, minutes_a_box, minutes_a_step, tallest_box,
}
import ../towing/fleet { Dollies, Skates, Truck, Winching, deck_height, lift_height, skate_height }
import ../towing/rules { Rule }
import ../towing/vehicles { Vehicle }
import ../words/names { name_of }
import ../words/rulebook { wording }
import ../words/sums { Sum, working }
import ../words/units { inches, pounds }

table Topic | label: Str {
  rules     | "The rules"
  trucks    | "The trucks"
  vehicles  | "The vehicles"
  gear      | "The gear"
  cargo     | "The cargo"
  sums      | "The sums"
}

pub view Assumptions() {
  var topic = Topic.rules

  <section class="chapter assumptions" aria-labelledby="assumptions-title">
    <header>
      <h2 id="assumptions-title">"Training assumptions"</h2>
      <p>
        "All of this is invented and simplified for teaching. None of it is advice for a real tow."
      </p>
    </header>
    <tabs.Tabs
      id="topics"
      aria-label="Assumptions"
      items={Topic.all}
      selected={@topic}
      on.select={@topic = value}
    >
      view label(item) { {item.label} }
    </tabs.Tabs>
    <tabs.Panel id="topics">
      match @topic {
        :rules => <Rulebook/>
        :trucks => <Trucks/>
        :vehicles => <Vehicles/>
        :gear => <Gear/>
        :cargo => <Stowages/>
        :sums => <Sums/>
      }
    </tabs.Panel>
  </section>
}

view Rulebook() {
  <ol class="rulebook">
    for rule in Rule.all { <li><b>"{rule.title}. "</b>{wording(rule)}</li> }
  </ol>
}

view Sums() {
  <ul class="sums">
    for sum in Sum.all { <li><b>"{sum.title}. "</b>{working(sum)}</li> }
  </ul>
}

fn with_commas(cell: Str) -> Text { cell.to_int()?.with_commas() else cell }

data TruckRow {
  name: Text,
  height: Int,
  front: Int,
  rear: Int,
  wheelbase: Int,
  overhang: Int?,
  deck_lead: Int?,
  rise: Int,
  capacity: Int,
  winch: Int,
  minutes: Int,
}

TruckRow is fields.Fields

fn truck_row(truck: Truck) -> TruckRow {
  chassis = truck.chassis()
  TruckRow {
    name: name_of(:truck(truck)),
    height: truck.height,
    front: chassis.front,
    rear: chassis.rear,
    wheelbase: chassis.wheelbase,
    overhang: if truck.has_deck() { none } else { chassis.overhang },
    deck_lead: if truck.has_deck() { -chassis.overhang } else { none },
    rise: if truck.has_deck() { deck_height } else { lift_height },
    capacity: truck.capacity,
    winch: truck.winch,
    minutes: truck.minutes,
  }
}

view Trucks() {
  live columns = [
    column("name", "Truck"),
    column("height", "Height, in"),
    column("front", "Steering axle, lb"),
    column("rear", "Drive axle, lb"),
    column("wheelbase", "Wheelbase, in"),
    column("overhang", "Overhang, in"),
    column("deck_lead", "Deck lead, in"),
    column("rise", "Raises, in"),
    column("capacity", "Carries, lb"),
    column("winch", "Winch, lb"),
    column("minutes", "Minutes"),
  ]
  live table = data_table.table(Truck.all.map(truck_row), row => row.name, @columns)

  <data_table.Table table={@table} label="Trucks">
    view cell(row, field) { {with_commas(@table.cell_text(row, field))} }
  </data_table.Table>
}

data VehicleRow {
  name: Text,
  drive: Text,
  height: Int,
  front: Int,
  rear: Int,
  wheelbase: Int,
  roof_start: Int,
  roof_end: Int,
}

VehicleRow is fields.Fields

fn vehicle_row(vehicle: Vehicle) -> VehicleRow {
  body = vehicle.body()
  VehicleRow {
    name: vehicle.label,
    drive: vehicle.drive.label,
    height: body.height,
    front: vehicle.front,
    rear: vehicle.rear,
    wheelbase: body.wheelbase,
    roof_start: body.roof_start,
    roof_end: body.roof_end,
  }
}

view Vehicles() {
  live columns = [
    column("name", "Model"),
    column("drive", "Drive"),
    column("height", "Height, in"),
    column("front", "Front axle, lb"),
    column("rear", "Rear axle, lb"),
    column("wheelbase", "Wheelbase, in"),
    column("roof_start", "Roof starts, in"),
    column("roof_end", "Roof ends, in"),
  ]
  live table = data_table.table(Vehicle.all.map(vehicle_row), row => row.name, @columns)

  <data_table.Table table={@table} label="Vehicles">
    view cell(row, field) { {with_commas(@table.cell_text(row, field))} }
  </data_table.Table>
}

data GearRow {
  name: Text,
  weight: Int? = none,
  rise: Int? = none,
  capacity: Int? = none,
  minutes: Int,
}

GearRow is fields.Fields

fn gear_rows() -> List<GearRow> {
  dollies = Dollies.all.map(it => GearRow {
    name: it.label,
    weight: it.weight,
    rise: it.rise,
    capacity: it.capacity,
    minutes: it.minutes,
  })

  skates = Skates.all.map(it => GearRow {
    name: it.label,
    weight: 0,
    rise: if it == :without { 0 } else { skate_height },
    minutes: it.minutes,
  })

  winching = Winching.all.map(it => GearRow { name: it.label, minutes: it.minutes })
  dollies + skates + winching + [
    GearRow { name: Handling.aboard.label, minutes: 0 },
    GearRow { name: "Unloading each {pounds(load_step)}", minutes: minutes_a_step },
    GearRow { name: "Unloading a roof box", minutes: minutes_a_box },
  ]
}

view Gear() {
  live columns = [
    column("name", "Gear"),
    column("weight", "Weighs, lb"),
    column("rise", "Raises, in"),
    column("capacity", "Carries, lb"),
    column("minutes", "Minutes"),
  ]
  live table = data_table.table(gear_rows(), row => row.name, @columns)

  <data_table.Table table={@table} label="Gear">
    view cell(row, field) { {with_commas(@table.cell_text(row, field))} }
  </data_table.Table>
}

data StowageRow { name: Text, percent: Int, beyond: Int }

StowageRow is fields.Fields

view Stowages() {
  live columns = [
    column("name", "Load's place"),
    column("percent", "Share of the wheelbase, %"),
    column("beyond", "Adds, in"),
  ]
  live rows =
    Stowage.all.map(it => StowageRow { name: it.label, percent: it.percent, beyond: it.beyond })
  live table = data_table.table(@rows, row => row.name, @columns)

  <data_table.Table table={@table} label="Places for a load"/>
  <p class="limits">
    "A place is measured back from the front axle. A load is up to {pounds(heaviest_load)}, in steps "
    "of {pounds(load_step)}. A roof box is up to {inches(tallest_box)} tall, and weighs nothing. "
    "The time to unload them is with the gear."
  </p>
}
