// The three parade routes, each as a list of straight streets.
import ./calls { Side }

// Things that stand against the houses and narrow the street. Their sizes are in meters.
pub table Prop | length: F64 | depth: F64 {
  stall        | 7.0         | 4.2
  cart         | 4.5         | 3.4
  gate_tower   | 6.0         | 3.4
}

// `at` is measured from the start of the street.
pub data Fixture { prop: Prop, name: Text, at: F64, side: Side }

// `turn` is the corner at the street's far end, in degrees to the right.
pub data Leg {
  name: Text,
  length: F64,
  width: F64,
  turn: F64 = 0.0,
  is_uphill: Bool = false,
  fixtures: List<Fixture> = [],
}

// The town bell rings `bell_seconds` after the start.
pub table Route | title: Str         | summary: Str                                   | bell_seconds: Int {
  mill          | "Miller's Lane"    | "Two wide bends, to learn the ropes."          | 85
  market        | "The Market Round" | "Three square corners, and stalls in the way." | 125
  chapel        | "Chapel Hill"      | "A long climb, tight turns and the old gate."  | 150
}

pub fn Route.next(self) -> Route? { Route.all.get(Int(self) + 1) }

pub fn Route.legs(self) -> List<Leg> {
  match self {
    :mill => mill_legs()
    :market => market_legs()
    :chapel => chapel_legs()
  }
}

fn fixture(prop: Prop, name: Str, at: F64, side: Side) -> Fixture {
  Fixture { prop, name, at, side }
}

fn mill_legs() -> List<Leg> {
  flour_cart = fixture(:cart, "the flour cart", 62.0, :left)
  [
    Leg { name: "Miller's Lane", length: 125.0, width: 20.0, turn: 50.0 },
    Leg { name: "Goose Street", length: 105.0, width: 21.0, turn: -70.0, fixtures: [flour_cart] },
    Leg { name: "Barn Road", length: 65.0, width: 21.0 },
  ]
}

fn market_legs() -> List<Leg> {
  corn_market: List<Fixture> = [
    fixture(:stall, "the pumpkin stall", 42.0, :right),
    fixture(:stall, "the honey stall", 51.0, :right),
    fixture(:stall, "the cider stall", 86.0, :left),
  ]

  butter_market: List<Fixture> = [
    fixture(:stall, "the cheese stall", 44.0, :left),
    fixture(:cart, "the milk cart", 70.0, :right),
  ]

  [
    Leg { name: "High Street", length: 120.0, width: 19.0, turn: -90.0 },
    Leg { name: "Corn Market", length: 120.0, width: 21.0, turn: 90.0, fixtures: corn_market },
    Leg { name: "Butter Market", length: 100.0, width: 20.0, turn: 90.0, fixtures: butter_market },
    Leg { name: "Sheaf Street", length: 60.0, width: 19.0 },
  ]
}

fn chapel_legs() -> List<Leg> {
  candle_row: List<Fixture> = [fixture(:stall, "the candle stall", 40.0, :left)]
  old_gate: List<Fixture> = [
    fixture(:gate_tower, "the Old Gate", 48.0, :left),
    fixture(:gate_tower, "the Old Gate", 48.0, :right),
  ]

  [
    Leg { name: "Tanner's Row", length: 115.0, width: 18.0, turn: 90.0 },
    Leg { name: "Chapel Hill", length: 95.0, width: 18.0, turn: -90.0, is_uphill: true },
    Leg { name: "Candle Row", length: 75.0, width: 19.0, turn: -80.0, fixtures: candle_row },
    Leg { name: "The Crook", length: 50.0, width: 17.0, turn: 75.0 },
    Leg { name: "Gate Street", length: 75.0, width: 17.0, fixtures: old_gate },
  ]
}
