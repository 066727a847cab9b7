// SVG shapes. Their looks come from the classes in style.svg.
import markup

pub data Point { x: Int, y: Int }

pub data Area { x: Int, y: Int, width: Int, height: Int }

pub fn Area.right(self) -> Int { @x + @width }

pub fn Area.bottom(self) -> Int { @y + @height }

pub fn Area.center(self) -> Point { Point { x: @x + @width / 2, y: @y + @height / 2 } }

pub fn Area.inset(self, by: Int) -> Area {
  Area { x: @x + by, y: @y + by, width: @width - 2 * by, height: @height - 2 * by }
}

// The area from this one's top left corner to the bottom right corner of `last`.
pub fn Area.through(self, last: Area) -> Area {
  Area { x: @x, y: @y, width: last.right() - @x, height: last.bottom() - @y }
}

pub fn rect(area: Area, class: Str) -> Html {
  Area { x, y, width, height } = area
  "<rect class='{class}' x='{x}' y='{y}' width='{width}' height='{height}' rx='2'/>"
}

pub fn swatch(area: Area, color: Str) -> Html {
  Area { x, y, width, height } = area
  "<rect fill='{color}' x='{x}' y='{y}' width='{width}' height='{height}' rx='2'/>"
}

pub fn line(points: [Point], class: Str) -> Html {
  path = points.map(point => "{point.x},{point.y}").join(" ")
  "<polyline class='{class}' points='{path}'/>\n"
}

pub fn dot(center: Point, radius: Int, class: Str) -> Html {
  "<circle class='{class}' cx='{center.x}' cy='{center.y}' r='{radius}'/>"
}

// `y` is the middle of the line, and not its baseline.
pub fn text(x: Int, y: Int, class: Str, words: Str) -> Html {
  "<text class='{class}' x='{x}' y='{y}' dy='.35em'>{words}</text>"
}

pub fn group(class: Str, tooltip: Str, parts: [Html]) -> Html {
  "<g class='{class}'><title>{tooltip}</title>{parts}</g>\n"
}

const style: Html = embed "style.svg"

pub fn document(width: Int, height: Int, title: Str, parts: [Html]) -> Text {
  svg: Html = """
    <svg xmlns='http://www.w3.org/2000/svg' width='{width}' height='{height}' viewBox='0 0 {width} {height}' role='img'>
    <title>{title}</title>
    {style}<rect class='paper' width='{width}' height='{height}'/>
    {parts}</svg>

    """
  svg.xml()
}
