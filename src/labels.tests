import ./bands
import ./cell
import ./crowd { Row }
import ./helpers
import ./scene
import ./sections

test "labels cover neither each other nor the flag, wherever the wave dies" {
  count: sections.Count = each(2, 7, 12, 24)
  (start, prefix) = (each(wave.Start.all), each("", "2026-12-1"))
  for dead in 0..=count {
    rows = List.filled_by(count * 2, at => Row {
      key: u64(at),
      written: "{prefix}{at}",
      name: "",
      answer: if at / 2 == dead { :sits } else { :stands },
    })

    expect_clear_labels(wave.roll(rows, start, count))
  }
}

test "labels keep clear beside the narrow section that an added aisle makes" {
  size = each(48, 100, 1000)
  (start, prefix) = (each(wave.Start.all), each("", "2026-12-1"))
  for standing in [5, size - 5] {
    rows = List.filled_by(size, at => Row {
      key: u64(at),
      written: "{prefix}{at}",
      name: "",
      answer: if (if start is :low { at } else { size - 1 - at }) < standing {
        :stands
      } else {
        :sits
      },
    })

    rolled = wave.roll(rows, start, none)
    expect rolled.sections.size == sections.usual_count(rows) + 1
    expect_clear_labels(rolled)
  }
}

test "labels keep clear with the longer names of the user's bands" {
  (count, start) = (each(2, 7, 12, 24), each(wave.Start.all))
  days = List.filled_by(count, at => "2026-12-{(at + 1).zero_pad(2)}")
  for dead in 0..=count {
    rows = List.filled_by(count, at => Row {
      key: cell.value(days[at], :point)?.key else panic("it's a date"),
      written: days[at],
      name: "",
      answer: if at == dead { :sits } else { :stands },
    })

    expect_clear_labels(wave.roll_in_bands(rows, start, bands.read(days[1..], :point)))
  }
}

test "long labels of narrow sections keep clear where they have to make way for beads" {
  rolled = helpers.random_wave(u64(each(0..600)))
  rows = rolled.rows.map(row => Row { ..row, written: "$1,000,000,000.{row.written}" })
  expect_clear_labels(wave.roll(rows.sorted_by(row => row.key), rolled.start, 24))
}

fn expect_clear_labels(rolled: Wave) {
  scene.Layout { labels: placed, measurement, .. } = scene.lay_out(rolled, 1)
  for at, label in placed {
    expect not (placed[..at] + measurement.obstacles()).any(area => area.overlaps(label))
  }
}
