// The SVG document that a picture is drawn on.
import markup
import ./bowl

const materials: Html = embed "art/materials.svg"
const shapes: Html = embed "art/spectators.svg"
const font = "'Arial Rounded MT Bold', Nunito, 'Trebuchet MS', 'DejaVu Sans', sans-serif"

pub fn draw(title: Str, description: Str, height: Int, body: Html) -> Text {
  width = bowl.width
  svg: Html = """
    <svg xmlns='http://www.w3.org/2000/svg' viewBox='0 0 {width} {height}' role='img'
      font-family='{font}' font-weight='bold' text-anchor='middle'
      stroke-linecap='round' stroke-linejoin='round'>
    <title>{title}</title>
    <desc>{description}</desc>
    <defs>{materials}{shapes}</defs>
    <rect width='{width}' height='{height}' fill='url(#backdrop)'/>
    {body}
    </svg>

    """

  svg.xml()
}
