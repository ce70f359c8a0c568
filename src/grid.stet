// The two descriptions of a grid. Everything is referred to by its position in its list.
import ./groups { Link }

// A nominal voltage in kilovolts, to the nearest volt.
pub type Kilovolts = Decimal(3)

pub table Kind | end_count: Int {
  line         | 2
  transformer  | 2
  generator    | 1
  load         | 1
  shunt        | 1
}

// A count for each kind, in the order of the table.
pub type KindCounts = [Int; Kind.all.size]

pub const zero_counts: KindCounts = [0; Kind.all.size]

// A terminal of the switchyard, or a junction of the plan.
pub data Point { name: Text, voltage: Kilovolts }

// Anything that's attached to points, apart from a switch. One with two ends is called a branch.
pub data Device { name: Text, kind: Kind, ends: List<Size> } where ends.size == kind.end_count

// The whole plan, or all of the switchyard but its switches.
pub data Model { points: List<Point>, devices: List<Device> }

pub data Switch { name: Text, link: Link }

pub data Switchyard { model: Model, switches: List<Switch> }

// The analyst's matches, from the switchyard to the plan. Several may lead to the same place.
pub data Known { terminals: Map<Size, Size> = Map(), devices: Map<Size, Size> = Map() }

// The ways in which the analyst says that the plan is simpler than the switchyard.
pub data Allowances {
  lumped: List<Kind> = [],     // One planned device of these kinds may stand for a row of them.
  has_segments: Bool = false,  // One planned line may stand for several that run end to end.
}

pub data Inputs {
  switchyard: Switchyard,
  plan: Model,
  known: Known,
  allowances: Allowances = Allowances {},
  // How many of the known matches are by name, if that was asked for.
  same_name_count: Int? = none,
}
  where every device, planned in known.devices {
    device < switchyard.model.devices.size
      and planned < plan.devices.size
      and switchyard.model.devices[device].kind == plan.devices[planned].kind
  }

pub fn Allowances.is_empty(self) -> Bool { @lumped.is_empty() and not @has_segments }

// Whether the switchyard may have more devices of a kind than the plan, where the plan has any.
pub fn Allowances.allows_further(self, kind: Kind) -> Bool {
  kind.end_count == 2 or @lumped.has(kind)
}

pub fn voltage_text(voltage: Kilovolts) -> Text { "{voltage.text().without_trailing_zeros()} kV" }

// The switches, in the positions that the operator recorded.
pub fn Switchyard.positions(self) -> List<Link> {
  claim result.size == @switches.size and every i, switch in @switches { result[i] == switch.link }

  @switches.map(switch => switch.link)
}

pub fn Model.voltages_of(self, device: Size) -> List<Kilovolts> {
  @devices[device].ends.map(end => @points[end].voltage).sorted()
}
