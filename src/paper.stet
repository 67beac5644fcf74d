// A sheet of graph paper, as long as the notes on it need.
import markup
import ./pen

pub const width = 1032
pub const square = 12
pub const color = "#faf6e8"

// The notes go between `left` and `right`. The margin is to the left of them.
pub const left = 216
pub const right = 984

// The margin ends in a double rule, and `margin_edge` is the second of its lines.
const margin_rule = left - 2 * square
pub const margin_edge = margin_rule + 3

const style: Html = embed "style.html"

pub fn sheet(title: Str, height: Int, marks: [Html]) -> Html {
  var holes = List<Html>()
  for y in 108..(height - 36) by 288 {
    holes.push(
      "<circle cx='24' cy='{y}' r='9' fill='#6f675a' stroke='#d9d0b8' stroke-width='2'/>\n"
    )
  }

  """
    <svg xmlns='http://www.w3.org/2000/svg' width='{width}' height='{height}' viewBox='0 0 {width} {height}'>
    <title>{title}</title>
    {style}<defs>
    <pattern id='squares' width='{square}' height='{square}' patternUnits='userSpaceOnUse'>
    <path d='M0 0H{square}V{square}H0Z' fill='none' stroke='#7fb0b5' stroke-opacity='0.3' stroke-width='0.8'/>
    </pattern>
    <linearGradient id='binding'>
    <stop stop-color='#7a6435' stop-opacity='0.3'/><stop offset='1' stop-color='#7a6435' stop-opacity='0'/>
    </linearGradient>
    {pen.glyph_definitions()}</defs>
    <rect width='{width}' height='{height}' fill='{color}'/>
    <rect width='{width}' height='{height}' fill='url(#squares)'/>
    <rect width='48' height='{height}' fill='url(#binding)'/>
    <path d='M{margin_rule} 0V{height}M{margin_edge} 0V{height}' stroke='#7fb0b5'/>
    {holes}{marks}</svg>

    """
}
