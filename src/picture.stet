// Puts the whole picture together.
import markup
import ./attendance { Home }
import ./caption
import ./crowd { Request }
import ./grid
import ./outcome { Outcome }
import ./page
import ./scene
import ./story

// With --each, the crowds are in a grid, even if there's only one.
pub fn draw(outcomes: [Outcome], request: Request, home: Home) -> Text {
  proved require request.each is not none or outcomes.size == 1

  // Either layout is given every crowd, and the counts are of those crowds and those rows at home.
  claim before grid.draw(shown, _, _, _, _) { shown == outcomes }
  claim before full_page(shown, _, _, _) { outcomes == [shown] }
  claim before story.counts(counted, at_home) { counted == outcomes and at_home == home }
  claim before grid.draw(_, _, _, said, _) { last story.counts returned lines and said == lines }
  claim before full_page(_, _, said, _) { last story.counts returned lines and said == lines }

  (counts, group) = (story.counts(outcomes, home), outcome.group_size(outcomes))
  if request.each is some(column) { return grid.draw(outcomes, request, column, counts, group) }
  full_page(outcomes[0], request, counts, group)
}

fn full_page(only: Outcome, request: Request, counts: [Text], group: Size) -> Text {
  footer = caption.footer(only, counts, group)
  body: Html = """
    {caption.header(only, request)}
    <g transform='translate(0 {caption.header_room})'>
    {scene.draw(only.rolled, group)}
    </g>
    {footer.drawing}
    """

  description = "{story.evidence(only.rolled)} {counts.join(" ")}"
  page.draw(story.headline(only), description, footer.bottom, body)
}
