import ./attendance
import ./helpers { by_plan }

fn parts_of(file: Str, request: crowd.Request = by_plan) -> List<(Text, List<Text>, Size)> {
  into_parts(attendance.read(file, request))
    .map(part => (part.name, part.rows.map(row => row.name), part.unplaced))
}

const customers = """
  name,plan,spend,back
  Ann,Pro,,yes
  Bo,,5,no
  Cy,pro,9,
  Di,basic,2,yes
  Ed,PRO,1,no
  Flo,gone,,
  """

test "each crowd has its own rows in seating order, and its own lost property" {
  expect parts_of(customers)
    == [("basic", ["Di"], 0), ("gone", [], 1), ("Pro", ["Ed", "Cy"], 1), ("(blank)", ["Bo"], 0)]
}

test "without a column, the file is one crowd with no name" {
  expect parts_of(customers, crowd.Request { ..by_plan, each: none })
    == [("", ["Ed", "Di", "Bo", "Cy"], 2)]
}
