// What a report says, and how that's set out as text.
import unicode { Align, format_table }

pub type Row = List<Text>

// A row has a name, and then `numbers` cells with numbers in them.
pub data Table { title: Text, header: Row, numbers: Size, align: Align, rows: List<Row> }

// The tables that need a known length.
pub data Sizes { points: Table, scale: Table, bones: Table, totals: Table }

pub data Tables { photos: Table, sizes: Sizes?, ratios: Table, checks: Table }

pub data Page { tables: Tables, flags: List<Text> }

// `format_table` is what lines the cells up, and that's only tested.
spec fn Table.is_in(self, text: [u8]) -> Bool { @rows.is_empty() or text.contains(@text()) }

pub fn Page.text(self) -> Text {
  // No table and no flag is left out.
  claim @tables.photos.is_in(result)
    and @tables.ratios.is_in(result)
    and @tables.checks.is_in(result)
  claim if @tables.sizes is some(sizes) {
    sizes.points.is_in(result)
      and sizes.scale.is_in(result)
      and sizes.bones.is_in(result)
      and sizes.totals.is_in(result)
  }

  claim every flag in @flags { result.contains(flag) }

  var sections: List<Text> = [@tables.photos.text()]
  if @tables.sizes is some(sizes) {
    sections.append([
      sizes.points.text(),
      sizes.scale.text(),
      sizes.bones.text(),
      sizes.totals.text(),
    ])
  } else {
    hint = if @tables.ratios.rows.is_empty() { " A ratio needs two bones." } else { "" }
    sections.push("No length is known, so there are only ratios.{hint}\n")
  }

  sections.append([@tables.ratios.text(), @tables.checks.text()])
  if @tables.checks.rows.is_empty() {
    sections.push("No photo has a fifth reference, so none could be checked.\n")
  }

  text = as_lines(sections.filter(section => not section.is_empty()))
  if @flags.is_empty() { text } else { "{text}\nFlags\n{as_lines(@flags)}\n" }
}

// Returns the table under its title, or nothing if it has no rows.
fn Table.text(self) -> Text {
  if @rows.is_empty() { return "" }
  "{@title}\n{format_table([@header] + @rows, [Align.left] + List.filled(@numbers, @align))}"
}

fn as_lines(parts: [Text]) -> Text {
  claim every each in parts { result.contains(each) }

  parts.join("\n")
}
