// One stadium, with its crowd and its wave.
import markup
import ./beads
import ./bowl
import ./figures
import ./labels
import ./ribbon
import ./spectators
import ./stadium
import ./wave { Wave }

// The beads come last, so that nothing covers one.
pub fn draw(rolled: Wave, group: Size) -> Html {
  modeled = rolled.sections.map(section => figures.of_section(rolled, section, group))
  plan = bowl.plan(modeled.map(section => section.size), rolled.start)
  """
    {stadium.draw(plan)}
    {labels.of_sections(rolled, plan)}
    {spectators.draw(rolled, modeled, plan, group)}
    {ribbon.draw(rolled, plan)}
    {labels.of_loneliest(rolled, modeled, plan)}
    {beads.draw(rolled, plan)}
    """
}
