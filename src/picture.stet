// Puts the whole picture together.
import markup
import ./attendance { Home }
import ./beads
import ./bowl
import ./caption
import ./crowd
import ./figures
import ./labels
import ./ribbon
import ./spectators
import ./stadium
import ./story
import ./wave { Wave }

const materials: Html = embed "art/materials.svg"
const shapes: Html = embed "art/spectators.svg"
const font = "'Arial Rounded MT Bold', Nunito, 'Trebuchet MS', 'DejaVu Sans', sans-serif"

pub fn draw(rolled: Wave, unplaced: Size, request: crowd.Request, home: Home = Home {}) -> Text {
  group = figures.group_size(rolled.rows.size + unplaced)
  footer = caption.footer(rolled, unplaced, home, group)
  body: Html = """
    {caption.header(rolled, request)}
    <g transform='translate(0 {caption.header_room})'>
    {scene(rolled, group)}
    </g>
    {footer.drawing}
    """

  counts = story.counts(story.census(rolled, unplaced), home).join(" ")
  description = "{story.evidence(rolled)} {counts}"
  page(story.headline(rolled), description, footer.bottom, body)
}

// The stadium, with its crowd and its wave. The beads come last, so that nothing covers one.
pub fn scene(rolled: Wave, group: Size) -> Html {
  modeled = rolled.sections.map(section => figures.of_section(rolled, section, group))
  plan = bowl.plan(modeled.map(section => section.size), rolled.start)
  """
    {stadium.draw(plan)}
    {labels.of_sections(rolled, plan)}
    {spectators.draw(rolled, modeled, plan, group)}
    {ribbon.draw(rolled, plan)}
    {labels.of_loneliest(rolled, modeled, plan)}
    {beads.draw(rolled, plan)}
    """
}

pub fn page(title: Str, description: Str, height: Int, body: Html) -> Text {
  width = bowl.width
  svg: Html = """
    <svg xmlns='http://www.w3.org/2000/svg' viewBox='0 0 {width} {height}' role='img'
      font-family='{font}' font-weight='bold' text-anchor='middle'
      stroke-linecap='round' stroke-linejoin='round'>
    <title>{title}</title>
    <desc>{description}</desc>
    <defs>{materials}{shapes}</defs>
    <rect width='{width}' height='{height}' fill='url(#backdrop)'/>
    {body}
    </svg>

    """

  svg.xml()
}
