<style>
  text { font: 12px Helvetica, Arial, sans-serif; fill: #1f2933 }
  .paper { fill: #fff }
  .headline { font-size: 26px; font-weight: bold }
  .lead { font-size: 14px; fill: #52606d }
  .strong { font-weight: bold }
  .quiet { font-size: 11px; fill: #66727f }
  .light { fill: #fff }
  .middle { text-anchor: middle }
  .end { text-anchor: end }
  .hatched { fill: url(#hatch) }
  .small rect[fill] { opacity: .22 }
  .small text { fill: #66727f; font-style: italic }
  .cohort { color: #e8590c }
  .week { color: #c2187a }
  .age { color: #3b3325 }
  .halo { fill: none; stroke: #fff; stroke-width: 4.5 }
  .outline { fill: none; stroke: currentColor; stroke-width: 2.2 }
  .high .outline { stroke-dasharray: 5 2.5 }
  .everyone { color: #1f2933 }
  .older { color: #a3adb8 }
  .newer { color: #1c7ed6 }
  .effect { color: #52606d }
  circle { fill: currentColor }
  .curve { fill: none; stroke: currentColor; stroke-width: 1.8; stroke-linejoin: round }
  .rule { stroke: #e4e7eb }
  .zero { stroke: #b8c0c9 }
</style>
<pattern id="hatch" width="5" height="5" patternUnits="userSpaceOnUse" patternTransform="rotate(45)">
  <rect width="5" height="5" fill="#f8f9fa"/><rect width="1.5" height="5" fill="#cfd5dc"/>
</pattern>
