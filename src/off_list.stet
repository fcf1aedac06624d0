// Finds the uses that can give a prop a value that's off its list.
import ./chart { Chart, PointId }
import ./source { InputError, Location }

// The chart has only what some rendering reaches, so conditions on props can keep a value on a
// list.
pub fn errors(chart: Chart) -> List<InputError> {
  var found = Map<(Location, Text), InputError>()
  for number in 0..chart.points.size {
    node = chart.next_node(PointId(number)) else continue
    :call(name, _, arguments) = node.kind else continue
    for prop in chart.markup.components[name].props {
      value = arguments.value_for(chart.props_at(PointId(number)), prop) else continue
      if prop.values.has(value) { continue }
      var message = "{name}'s {prop.name} can be {value.describe()}, which is off its list"
      message.add(": {prop.show_values()}")
      _ = found.position_or_insert((copy node.at, copy prop.name), InputError {
        at: node.at,
        message,
      })
    }
  }

  found.values()
}
