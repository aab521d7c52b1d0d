// The shapes and colors that the chart is made of. Lengths are in pixels.
import markup

pub table Color | hex: Str {
  ink           | "#1f2937"
  muted         | "#5f6b7a"
  bar           | "#3d5068"
  highlight     | "#c8500f"
  glow          | "#fbe3d1"
  fix           | "#13795b"
  fix_glow      | "#dff2ea"
  fix_paper     | "#f5fbf8"
  fix_edge      | "#8fc3b0"
  other         | "#8793a3"
  faint         | "#cfd5de"
  stripe        | "#f3f5f8"
  paper         | "#ffffff"
}

pub type Anchor = start | middle | end

pub data Style { size: F64, color: Color = :ink, anchor: Anchor = :start, is_bold: Bool = false }

pub data Area { x: F64, y: F64, width: F64, height: F64 }

fn px(length: F64) -> Text { "{length.round_to(2)}" }

// `y` is the middle of the line.
pub fn text(x: F64, y: F64, words: Str, style: Style) -> Html {
  weight = if style.is_bold { 700 } else { 400 }
  """
    <text x="{px(x)}" y="{px(y + style.size * 0.35)}" font-size="{px(style.size)}" font-weight="{weight}" text-anchor="{style.anchor.name}" fill="{style.color.hex}">{words}</text>

    """
}

// Text that rises at 45 degrees, turned about the point.
pub fn slanted_text(x: F64, y: F64, words: Str, style: Style) -> Html {
  label = text(0.0, 0.0, words, style)
  "<g transform=\"translate({px(x)} {px(y)}) rotate(-45)\">{label}</g>\n"
}

pub fn rectangle(area: Area, color: Color) -> Html {
  """
    <rect x="{px(area.x)}" y="{px(area.y)}" width="{px(area.width)}" height="{px(area.height)}" fill="{color.hex}"/>

    """
}

pub fn framed(area: Area, color: Color, edge: Color) -> Html {
  """
    <rect x="{px(area.x)}" y="{px(area.y)}" width="{px(area.width)}" height="{px(area.height)}" rx="8" fill="{color.hex}" stroke="{edge.hex}" stroke-width="1.5"/>

    """
}

// Hatching always means that a check never ran.
pub fn hatched(area: Area, color: Color) -> Html {
  """
    {rectangle(area, color)}<rect x="{px(area.x)}" y="{px(area.y)}" width="{px(area.width)}" height="{px(area.height)}" fill="url(#hatch)"/>

    """
}

pub fn dot(x: F64, y: F64, radius: F64, color: Color) -> Html {
  "<circle cx=\"{px(x)}\" cy=\"{px(y)}\" r=\"{px(radius)}\" fill=\"{color.hex}\"/>\n"
}

pub fn dashed_ring(x: F64, y: F64, strength: F64) -> Html {
  """
    <circle cx="{px(x)}" cy="{px(y)}" r="6" fill="{Color.paper.hex}" stroke="{Color.muted.hex}" stroke-opacity="{px(strength)}" stroke-width="1.4" stroke-dasharray="2.7 2"/>

    """
}

pub fn dash(x: F64, y: F64) -> Html {
  rectangle(Area { x: x - 5.0, y: y - 1.0, width: 10.0, height: 2.0 }, :other)
}

pub fn moved(x: F64, y: F64, shape: Html) -> Html {
  "<g transform=\"translate({px(x)} {px(y)})\">{shape}</g>\n"
}

// Parts that show a tooltip, which is also their name for a screen reader.
pub fn group(tooltip: Str, parts: [Html]) -> Html {
  "<g><title>{tooltip}</title>\n{Html.join(parts)}</g>\n"
}

pub fn document(width: F64, height: F64, title: Str, parts: [Html]) -> Text {
  page: Html = """
    <svg xmlns="http://www.w3.org/2000/svg" width="{px(width)}" height="{px(height)}" viewBox="0 0 {px(width)} {px(height)}" font-family="Helvetica, Arial, sans-serif">
    <title>{title}</title>
    <defs><pattern id="hatch" width="5" height="5" patternUnits="userSpaceOnUse" patternTransform="rotate(45)"><rect width="2.6" height="5" fill="#ffffff" fill-opacity="0.8"/></pattern></defs>
    {rectangle(Area { x: 0.0, y: 0.0, width, height }, :paper)}{Html.join(parts)}</svg>

    """
  page.xml()
}
