// No claim says what a view draws, so these hold the page to the proved functions.
import test_tabs { open_tab }
import ./readback { address_of, expect_diagram }
import ./towing/fleet { Dollies, Truck, Winching }
import ./towing/picks { Picks }
import ./towing/plan { Plan }
import ./towing/rig { Rig }
import ./towing/situation { Situation }
import ./towing/vehicles { End, Vehicle }

with test_tabs

// Skates and winching weigh nothing, so these are all the weights that can be drawn.
test "every load is drawn with its proved weights" {
  set_time_limit(120s)
  truck = Truck.all[each(0..Truck.all.size)]
  winching: Winching = if truck == :camel { :deck } else { :without }
  rig = Rig {
    truck,
    end: each(End.front, End.rear),
    dollies: Dollies.all[each(0..Dollies.all.size)],
    winching,
  }

  garage = Situation { vehicle: :pickup, place: :garage }
  tab = open_tab(address_of(Plan { situation: garage, picks: Picks.of(rig) }))
  for vehicle in Vehicle.all {
    tab.type("Vehicle", vehicle.name)
    expect_diagram(tab, ".explainer", Situation { ..garage, vehicle }, rig)
  }
}
