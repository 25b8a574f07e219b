// One stadium, with its crowd and its wave.
import markup
import ./beads { Bead }
import ./bowl { Area }
import ./figures { Figure }
import ./labels
import ./ribbon
import ./spectators
import ./stadium
import ./wave { Wave }

// Where everything in a stadium goes. `modeled` has each section's figures.
pub data Layout {
  modeled: List<List<Figure>>,
  plan: bowl.Plan,
  measurement: ribbon.Layout,
  beads: List<Bead>,
  labels: List<Area>,
}

// Each part is placed once, and makes way for those that were placed before it: the beads for the
// ribbon and its flag, and the labels for the flag, the fallen clay and the beads.
pub fn lay_out(rolled: Wave, group: Size) -> Layout {
  modeled = rolled.sections.map(section => figures.of_section(rolled, section, group))
  plan = bowl.plan(modeled.map(section => section.size), rolled.start)
  measurement = ribbon.place(rolled, plan)
  threaded = beads.place(rolled, plan, measurement)
  areas = labels.place(rolled, plan, measurement.obstacles() + threaded.map(bead => bead.room()))
  Layout { modeled, plan, measurement, beads: threaded, labels: areas }
}

// The beads are drawn last, so that nothing covers one.
pub fn draw(rolled: Wave, group: Size) -> Html {
  Layout { modeled, plan, measurement, beads: threaded, labels: areas } = lay_out(rolled, group)
  """
    {stadium.draw(plan)}
    {labels.of_sections(rolled, plan, areas, threaded)}
    {spectators.draw(rolled, modeled, plan, group)}
    {ribbon.draw(rolled, plan, measurement)}
    {labels.of_loneliest(rolled, modeled, plan)}
    {beads.draw(rolled, threaded)}
    """
}
