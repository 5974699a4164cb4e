// Everything that the page takes for granted, so that a driver can check its sums.
import fields
import extra/data_table { column }
import widgets/tabs
import ../towing/fleet { Truck }
import ../towing/rules { Rule }
import ../towing/vehicles { Vehicle }
import ../words/names { name_of }
import ../words/rulebook { wording }

table Topic | label: Str {
  rules     | "The rules"
  trucks    | "The trucks"
  vehicles  | "The vehicles"
}

pub view Assumptions() {
  var topic = Topic.rules

  <section class="chapter assumptions" aria-labelledby="assumptions-title">
    <header>
      <h2 id="assumptions-title">"Training assumptions"</h2>
      <p>
        "All of this is invented and simplified for teaching. None of it is advice for a real tow."
      </p>
    </header>
    <tabs.Tabs
      id="topics"
      aria-label="Assumptions"
      items={Topic.all}
      selected={@topic}
      on.select={@topic = value}
    >
      view label(item) { {item.label} }
    </tabs.Tabs>
    <tabs.Panel id="topics">
      match @topic {
        :rules => <Rulebook/>
        :trucks => <Trucks/>
        :vehicles => <Vehicles/>
      }
    </tabs.Panel>
  </section>
}

view Rulebook() {
  <ol class="rulebook">
    for rule in Rule.all { <li><b>"{rule.title}. "</b>{wording(rule)}</li> }
  </ol>
}

fn with_commas(cell: Str) -> Text { cell.to_int()?.with_commas() else cell }

data TruckRow {
  name: Text,
  height: Int,
  front: Int,
  rear: Int,
  wheelbase: Int,
  overhang: Int?,
  capacity: Int,
  winch: Int,
}

TruckRow is fields.Fields

fn truck_row(truck: Truck) -> TruckRow {
  chassis = truck.chassis()
  TruckRow {
    name: name_of(:truck(truck)),
    height: truck.height,
    front: chassis.front,
    rear: chassis.rear,
    wheelbase: chassis.wheelbase,
    overhang: if truck.has_deck() { none } else { chassis.overhang },
    capacity: truck.capacity,
    winch: truck.winch,
  }
}

view Trucks() {
  live columns = [
    column("name", "Truck"),
    column("height", "Height, in"),
    column("front", "Steering axle, lb"),
    column("rear", "Drive axle, lb"),
    column("wheelbase", "Wheelbase, in"),
    column("overhang", "Overhang, in"),
    column("capacity", "Carries, lb"),
    column("winch", "Winch, lb"),
  ]
  live table = data_table.table(Truck.all.map(truck_row), row => row.name, @columns)

  <data_table.Table table={@table} label="Trucks">
    view cell(row, field) { {with_commas(@table.cell_text(row, field))} }
  </data_table.Table>
}

data VehicleRow { name: Text, drive: Text, height: Int, front: Int, rear: Int }
VehicleRow is fields.Fields

fn vehicle_row(vehicle: Vehicle) -> VehicleRow {
  VehicleRow {
    name: vehicle.label,
    drive: vehicle.drive.label,
    height: vehicle.body().height,
    front: vehicle.front,
    rear: vehicle.rear,
  }
}

view Vehicles() {
  live columns = [
    column("name", "Model"),
    column("drive", "Drive"),
    column("height", "Height, in"),
    column("front", "Front axle, lb"),
    column("rear", "Rear axle, lb"),
  ]
  live table = data_table.table(Vehicle.all.map(vehicle_row), row => row.name, @columns)

  <data_table.Table table={@table} label="Vehicles">
    view cell(row, field) { {with_commas(@table.cell_text(row, field))} }
  </data_table.Table>
}
