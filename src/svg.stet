// Writes a drawing out as SVG.
import markup
import ./bar { Bar }
import ./drawing { Drawing }
import ./fraction { Fraction }
import ./point { Point }
import ./sheet { Millimetres, Sheet, margin }
import ./sketch { Mark, Piece, Segment }

const bar_above_bottom = 10

type Pen { sheet: read Sheet, digits: Size }

pub fn svg_of(drawing: Drawing, digits: Size) -> Text {
  Drawing { sketch, sheet, bar } = drawing
  pen = Pen { sheet, digits }
  (width, height) = (sheet.width().decimal(digits), sheet.height().decimal(digits))
  document: Html = """
    <svg xmlns="http://www.w3.org/2000/svg" width="{width}mm" height="{height}mm" viewBox="0 0 {width} {height}" font-family="sans-serif" font-size="3">
    <g id="traces" fill="none" stroke="black" stroke-width="0.25">
    {sketch.pieces.map(piece => pen.polyline(piece))}</g>
    <g id="bones" stroke="steelblue" stroke-width="0.5">
    {sketch.bones.map(bone => pen.line(bone))}</g>
    <g id="points">
    {sketch.points.map(point => pen.circle(point))}</g>
    <g id="names" text-anchor="middle">
    {sketch.labels().map(label => pen.label(label))}</g>
    <g id="scale">
    {pen.scale(bar)}</g>
    </svg>

    """

  document.xml()
}

fn Pen.coordinates(self, place: Point) -> (Text, Text) {
  (x, y) = @sheet.position(place)
  (x.decimal(@digits), y.decimal(@digits))
}

fn Pen.polyline(self, piece: Piece) -> Html {
  points = piece.places.map(place => @coordinates(place)).map(((x, y)) => "{x},{y}").join(" ")
  "<polyline points=\"{points}\"><title>{piece.name}</title></polyline>\n"
}

fn Pen.line(self, bone: Segment) -> Html {
  ((x1, y1), (x2, y2)) = (@coordinates(bone.from), @coordinates(bone.to))
  "<line x1=\"{x1}\" y1=\"{y1}\" x2=\"{x2}\" y2=\"{y2}\"/>\n"
}

fn Pen.circle(self, point: Mark) -> Html {
  (x, y) = @coordinates(point.place)
  "<circle cx=\"{x}\" cy=\"{y}\" r=\"0.6\"/>\n"
}

fn Pen.label(self, label: Mark) -> Html {
  (x, y) = @coordinates(label.place)
  text_at(x, y, label.name)
}

fn Pen.scale(self, scale_bar: Bar?) -> Html {
  height = @sheet.height()
  x = Fraction.whole(margin).decimal(@digits)
  y = Millimetres { ..height, whole: height.whole - bar_above_bottom }.decimal(@digits)
  bar = scale_bar else return text_at(x, y, "Shape only: no length is known.")
  end = Millimetres { whole: margin, square: bar.length.times(bar.length) }.decimal(@digits)
  """
    <line x1="{x}" y1="{y}" x2="{end}" y2="{y}" stroke="black" stroke-width="0.5"/>
    {text_at(x, y, bar.label)}
    """
}

fn text_at(x: Str, y: Str, text: Str) -> Html {
  "<text x=\"{x}\" y=\"{y}\" dy=\"-1.5\">{text}</text>\n"
}
