// Infers how each component's headings meet those around it and in its slots.
import ./chart { PointId }
import ./explore { Exploration, Watcher }
import ./headings { Level, level_of }
import ./pattern { Tag }
import ./project { Project }
import ./rules { Rules }

// Something in a component that matters to the order of headings.
pub type Landmark = start | heading(Level) | slot(Text) | end | unknown

// The state is the last landmark that was passed.
Landmark is Watcher {
  fn inside(self, _rules: Rules, tag: Tag) -> List<Landmark> {
    if level_of(tag) is some(level) { [:heading(level)] } else { [self] }
  }

  fn after(self, _rules: Rules, _tag: Tag, inner: Landmark) -> Landmark { inner }
  fn after_unknown(self, _rules: Rules, slot: Text) -> List<Landmark> { [:slot(slot)] }

  // A slot's fallback never follows that slot's content, since only one of them is rendered.
  fn before_unknown_fallback(take self, slot: Text) -> Landmark {
    if self == :slot(slot) { :unknown } else { self }
  }
}

// The pairs of landmarks that can come one after the other.
pub type Outline { neighbors: Set<(Landmark, Landmark)> }

pub fn infer(project: Project) -> Map<Text, Outline> {
  found = explore.explore(project.rules, project.markup, :unknown, _ => Landmark.start)
  ends = found.chart.root_ends()
  var outlines = Map<Text, Outline>()
  for name, inner in found.chart.gather(point => neighbors_at(found, point)) {
    var neighbors = inner
    for end in ends[name] { neighbors.put((found.state_at(end), :end)) }

    outlines[name] = Outline { neighbors }
  }

  outlines
}

fn neighbors_at(found: Exploration<Landmark>, point: PointId) -> (Landmark, Landmark)? {
  previous = found.state_at(point)
  if found.chart.unknown_slot(point) is some(slot) { return (previous, :slot(slot)) }
  level = try level_of(try found.chart.opening_tag(point))
  (previous, :heading(level))
}

pub fn Outline.levels_before(self, landmark: Landmark) -> List<Level> {
  @neighbors
    .filter_map(((first, second)) => if second == landmark { first.level() } else { none })
    .sorted()
}

pub fn Outline.levels_after(self, landmark: Landmark) -> List<Level> {
  @neighbors
    .filter_map(((first, second)) => if first == landmark { second.level() } else { none })
    .sorted()
}

fn Landmark.level(self) -> Level? {
  if self is :heading(level) { level } else { none }
}
