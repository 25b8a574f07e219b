// Puts the whole picture together.
import markup
import ./bowl
import ./caption
import ./crowd
import ./figures
import ./labels
import ./ribbon
import ./spectators
import ./stadium
import ./story
import ./wave { Wave }

const materials: Html = embed "art/materials.svg"
const shapes: Html = embed "art/spectators.svg"
const font = "'Arial Rounded MT Bold', Nunito, 'Trebuchet MS', 'DejaVu Sans', sans-serif"

pub fn draw(rolled: Wave, unplaced: Size, request: crowd.Request) -> Text {
  group = figures.group_size(rolled.rows.size + unplaced)
  modeled = rolled.sections.map(section => figures.of_section(rolled, section, group))
  plan = bowl.plan(modeled.map(section => section.size), rolled.start)
  footer = caption.footer(rolled, unplaced, group)
  (width, height) = (bowl.width, footer.bottom)
  svg: Html = """
    <svg xmlns='http://www.w3.org/2000/svg' viewBox='0 0 {width} {height}' role='img'
      font-family='{font}' font-weight='bold' text-anchor='middle'
      stroke-linecap='round' stroke-linejoin='round'>
    <title>{story.headline(rolled)}</title>
    <desc>{story.evidence(rolled)} {story.census(rolled, unplaced)}</desc>
    <defs>{materials}{shapes}</defs>
    <rect width='{width}' height='{height}' fill='url(#backdrop)'/>
    {caption.header(rolled, request)}
    <g transform='translate(0 {caption.header_room})'>
    {stadium.draw(plan)}
    {labels.of_sections(rolled, plan)}
    {spectators.draw(rolled, modeled, plan, group)}
    {ribbon.draw(rolled, plan)}
    {labels.of_loneliest(rolled, modeled, plan)}
    </g>
    {footer.drawing}
    </svg>

    """

  svg.xml()
}
