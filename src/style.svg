<style>
  text { font: 12px Helvetica, Arial, sans-serif; fill: #1f2933 }
  .paper { fill: #fff }
  .headline { font-size: 26px; font-weight: bold }
  .lead { font-size: 14px; fill: #52606d }
  .strong { font-weight: bold }
  .quiet { font-size: 11px; fill: #66727f }
  .light { fill: #fff }
  .middle { text-anchor: middle }
  .end { text-anchor: end }
  .hatched { fill: url(#hatch) }
  .small rect { opacity: .3 }
  .small text { fill: #66727f; font-style: italic }
</style>
<pattern id="hatch" width="5" height="5" patternUnits="userSpaceOnUse" patternTransform="rotate(45)">
  <rect width="5" height="5" fill="#f8f9fa"/><rect width="1.5" height="5" fill="#cfd5dc"/>
</pattern>
