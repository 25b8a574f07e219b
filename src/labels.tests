import ./crowd { Row }
import ./sections

test "labels cover neither each other nor the flag, wherever the wave dies" {
  count: sections.Count = each(2, 7, 12, 24)
  (start, prefix) = (each(wave.Start.all), each("", "2026-12-1"))
  for dead in 0..=count {
    rows = List.filled_by(count * 2, at => Row {
      key: u64(at),
      written: "{prefix}{at}",
      name: "",
      answer: if at / 2 == dead { :sits } else { :stands },
    })

    rolled = wave.roll(rows, start, count)
    plan = bowl.plan(rolled.sections.map(_ => 2), start)
    placed = place_labels(rolled, plan)
    for at, label in placed {
      expect not (placed[..at] + ribbon.obstacles(rolled, plan)).any(area => area.overlaps(label))
    }
  }
}
