// What the timeline and the curve's chart share. Its styles are in style.css.

// A line right across a chart.
pub view Level(kind: Literal, down: F64) {
  <line class={kind} x1="0" x2="100%" y1="{down}%" y2="{down}%"/>
}
