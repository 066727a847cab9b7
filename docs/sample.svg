<svg xmlns='http://www.w3.org/2000/svg' width='1212' height='1072' viewBox='0 0 1212 1072' role='img'>
<title>Weekly retention of 19,267 users, as of 2025-06-04</title>
<style>
  text { font: 12px Helvetica, Arial, sans-serif; fill: #1f2933 }
  .paper { fill: #fff }
  .headline { font-size: 26px; font-weight: bold }
  .lead { font-size: 14px; fill: #52606d }
  .strong { font-weight: bold }
  .quiet { font-size: 11px; fill: #66727f }
  .light { fill: #fff }
  .middle { text-anchor: middle }
  .end { text-anchor: end }
  .hatched { fill: url(#hatch) }
  .small rect[fill] { opacity: .22 }
  .small text { fill: #66727f; font-style: italic }
  .cohort { color: #e8590c }
  .week { color: #c2187a }
  .age { color: #3b3325 }
  .halo { fill: none; stroke: #fff; stroke-width: 4.5 }
  .outline { fill: none; stroke: currentColor; stroke-width: 2.2 }
  .high .outline { stroke-dasharray: 5 2.5 }
  .everyone { color: #1f2933 }
  .older { color: #a3adb8 }
  .newer { color: #1c7ed6 }
  .effect { color: #52606d }
  circle { fill: currentColor }
  .curve { fill: none; stroke: currentColor; stroke-width: 1.8; stroke-linejoin: round }
  .rule { stroke: #e4e7eb }
  .zero { stroke: #b8c0c9 }
</style>
<pattern id="hatch" width="5" height="5" patternUnits="userSpaceOnUse" patternTransform="rotate(45)">
  <rect width="5" height="5" fill="#f8f9fa"/><rect width="1.5" height="5" fill="#cfd5dc"/>
</pattern>
<rect class='paper' width='1212' height='1072'/>
<text class='quiet' x='32' y='32' dy='.35em'>Weekly retention of 19,267 users, as of 2025-06-04</text><text class='headline' x='32' y='58' dy='.35em'>Newer users stay longer</text><text class='lead' x='32' y='86' dy='.35em'>Cohorts since 2025-03-17 are 12% more active than older ones at the same age.</text><text class='quiet' x='194' y='275' dy='.35em'>Sign-up week</text><text class='end quiet' x='330' y='275' dy='.35em'>Users</text><text class='strong' x='194' y='301' dy='.35em'>Average</text><text class='end strong' x='330' y='301' dy='.35em'></text><text class='quiet middle' x='360' y='275' dy='.35em'>W1</text><g class='average'><title>Average, W1: 8,845 of 17,482 (51%)</title><rect fill='#2f81b4' x='341' y='289' width='38' height='24' rx='2'/><text class='middle light' x='360' y='301' dy='.35em'>51%</text></g>
<text class='quiet middle' x='400' y='275' dy='.35em'>W2</text><g class='average'><title>Average, W2: 6,735 of 16,485 (41%)</title><rect fill='#53a6bf' x='381' y='289' width='38' height='24' rx='2'/><text class='middle dark' x='400' y='301' dy='.35em'>41%</text></g>
<text class='quiet middle' x='440' y='275' dy='.35em'>W3</text><g class='average'><title>Average, W3: 5,640 of 15,651 (36%)</title><rect fill='#64b8c5' x='421' y='289' width='38' height='24' rx='2'/><text class='middle dark' x='440' y='301' dy='.35em'>36%</text></g>
<text class='quiet middle' x='480' y='275' dy='.35em'>W4</text><g class='average'><title>Average, W4: 4,947 of 14,635 (34%)</title><rect fill='#6ebfc6' x='461' y='289' width='38' height='24' rx='2'/><text class='middle dark' x='480' y='301' dy='.35em'>34%</text></g>
<text class='quiet middle' x='520' y='275' dy='.35em'>W5</text><g class='average'><title>Average, W5: 4,110 of 13,766 (30%)</title><rect fill='#81c8c7' x='501' y='289' width='38' height='24' rx='2'/><text class='middle dark' x='520' y='301' dy='.35em'>30%</text></g>
<text class='quiet middle' x='560' y='275' dy='.35em'>W6</text><g class='average'><title>Average, W6: 2,579 of 12,872 (20%)</title><rect fill='#b2dec8' x='541' y='289' width='38' height='24' rx='2'/><text class='middle dark' x='560' y='301' dy='.35em'>20%</text></g>
<text class='quiet middle' x='600' y='275' dy='.35em'>W7</text><g class='average'><title>Average, W7: 2,279 of 11,866 (19%)</title><rect fill='#b6e0c8' x='581' y='289' width='38' height='24' rx='2'/><text class='middle dark' x='600' y='301' dy='.35em'>19%</text></g>
<text class='quiet middle' x='640' y='275' dy='.35em'>W8</text><g class='average'><title>Average, W8: 1,950 of 11,079 (18%)</title><rect fill='#bee4c8' x='621' y='289' width='38' height='24' rx='2'/><text class='middle dark' x='640' y='301' dy='.35em'>18%</text></g>
<text class='quiet middle' x='680' y='275' dy='.35em'>W9</text><g class='average'><title>Average, W9: 1,766 of 10,304 (17%)</title><rect fill='#bfe4c9' x='661' y='289' width='38' height='24' rx='2'/><text class='middle dark' x='680' y='301' dy='.35em'>17%</text></g>
<text class='quiet middle' x='720' y='275' dy='.35em'>W10</text><g class='average'><title>Average, W10: 1,721 of 10,286 (17%)</title><rect fill='#c1e5ca' x='701' y='289' width='38' height='24' rx='2'/><text class='middle dark' x='720' y='301' dy='.35em'>17%</text></g>
<text class='quiet middle' x='760' y='275' dy='.35em'>W11</text><g class='average'><title>Average, W11: 1,453 of 9,354 (16%)</title><rect fill='#c4e6cc' x='741' y='289' width='38' height='24' rx='2'/><text class='middle dark' x='760' y='301' dy='.35em'>16%</text></g>
<text class='quiet middle' x='800' y='275' dy='.35em'>W12</text><g class='average'><title>Average, W12: 1,288 of 8,565 (15%)</title><rect fill='#c6e7ce' x='781' y='289' width='38' height='24' rx='2'/><text class='middle dark' x='800' y='301' dy='.35em'>15%</text></g>
<text class='quiet middle' x='840' y='275' dy='.35em'>W13</text><g class='average'><title>Average, W13: 1,102 of 7,760 (14%)</title><rect fill='#c9e8d0' x='821' y='289' width='38' height='24' rx='2'/><text class='middle dark' x='840' y='301' dy='.35em'>14%</text></g>
<text class='quiet middle' x='880' y='275' dy='.35em'>W14</text><g class='average'><title>Average, W14: 962 of 6,978 (14%)</title><rect fill='#cae9d0' x='861' y='289' width='38' height='24' rx='2'/><text class='middle dark' x='880' y='301' dy='.35em'>14%</text></g>
<text class='quiet middle' x='920' y='275' dy='.35em'>W15</text><g class='average'><title>Average, W15: 758 of 5,406 (14%)</title><rect fill='#c9e8d0' x='901' y='289' width='38' height='24' rx='2'/><text class='middle dark' x='920' y='301' dy='.35em'>14%</text></g>
<text class='quiet middle' x='960' y='275' dy='.35em'>W16</text><g class='average'><title>Average, W16: 701 of 4,564 (15%)</title><rect fill='#c5e7cd' x='941' y='289' width='38' height='24' rx='2'/><text class='middle dark' x='960' y='301' dy='.35em'>15%</text></g>
<text class='quiet middle' x='1000' y='275' dy='.35em'>W17</text><g class='average'><title>Average, W17: 560 of 3,660 (15%)</title><rect fill='#c5e7cd' x='981' y='289' width='38' height='24' rx='2'/><text class='middle dark' x='1000' y='301' dy='.35em'>15%</text></g>
<text class='quiet middle' x='1040' y='275' dy='.35em'>W18</text><g class='average'><title>Average, W18: 393 of 2,804 (14%)</title><rect fill='#c9e8d0' x='1021' y='289' width='38' height='24' rx='2'/><text class='middle dark' x='1040' y='301' dy='.35em'>14%</text></g>
<text class='quiet middle' x='1080' y='275' dy='.35em'>W19</text><g class='average'><title>Average, W19: 249 of 1,772 (14%)</title><rect fill='#c9e8d0' x='1061' y='289' width='38' height='24' rx='2'/><text class='middle dark' x='1080' y='301' dy='.35em'>14%</text></g>
<text class='quiet middle' x='1120' y='275' dy='.35em'>W20</text><g class='average'><title>Average, W20: 141 of 955 (15%)</title><rect fill='#c7e7ce' x='1101' y='289' width='38' height='24' rx='2'/><text class='middle dark' x='1120' y='301' dy='.35em'>15%</text></g>
<text class='quiet middle' x='1160' y='275' dy='.35em'>W21</text><g class='row'><title>Cohort of 2025-01-06</title><text class='dark' x='194' y='333' dy='.35em'>2025-01-06</text><text class='end dark' x='330' y='333' dy='.35em'>955</text><g class='cell'><title>2025-01-06, W1: 457 of 955 (48%)</title><rect fill='#398cb7' x='341' y='321' width='38' height='24' rx='2'/><text class='middle light' x='360' y='333' dy='.35em'>48%</text></g>
<g class='cell'><title>2025-01-06, W2: 387 of 955 (41%)</title><rect fill='#54a7c0' x='381' y='321' width='38' height='24' rx='2'/><text class='middle dark' x='400' y='333' dy='.35em'>41%</text></g>
<g class='cell'><title>2025-01-06, W3: 341 of 955 (36%)</title><rect fill='#65b9c5' x='421' y='321' width='38' height='24' rx='2'/><text class='middle dark' x='440' y='333' dy='.35em'>36%</text></g>
<g class='cell'><title>2025-01-06, W4: 303 of 955 (32%)</title><rect fill='#78c3c6' x='461' y='321' width='38' height='24' rx='2'/><text class='middle dark' x='480' y='333' dy='.35em'>32%</text></g>
<g class='cell'><title>2025-01-06, W5: 294 of 955 (31%)</title><rect fill='#7dc6c6' x='501' y='321' width='38' height='24' rx='2'/><text class='middle dark' x='520' y='333' dy='.35em'>31%</text></g>
<g class='cell'><title>2025-01-06, W6: 207 of 955 (22%)</title><rect fill='#a9dac8' x='541' y='321' width='38' height='24' rx='2'/><text class='middle dark' x='560' y='333' dy='.35em'>22%</text></g>
<g class='cell'><title>2025-01-06, W7: 187 of 955 (20%)</title><rect fill='#b4dfc8' x='581' y='321' width='38' height='24' rx='2'/><text class='middle dark' x='600' y='333' dy='.35em'>20%</text></g>
<g class='cell'><title>2025-01-06, W8: 173 of 955 (18%)</title><rect fill='#bbe3c8' x='621' y='321' width='38' height='24' rx='2'/><text class='middle dark' x='640' y='333' dy='.35em'>18%</text></g>
<g class='cell'><title>2025-01-06, W9: 176 of 955 (18%)</title><rect fill='#b9e2c8' x='661' y='321' width='38' height='24' rx='2'/><text class='middle dark' x='680' y='333' dy='.35em'>18%</text></g>
<g class='cell'><title>2025-01-06, W10: 176 of 955 (18%)</title><rect fill='#b9e2c8' x='701' y='321' width='38' height='24' rx='2'/><text class='middle dark' x='720' y='333' dy='.35em'>18%</text></g>
<g class='cell'><title>2025-01-06, W11: 160 of 955 (17%)</title><rect fill='#c0e5ca' x='741' y='321' width='38' height='24' rx='2'/><text class='middle dark' x='760' y='333' dy='.35em'>17%</text></g>
<g class='cell'><title>2025-01-06, W12: 161 of 955 (17%)</title><rect fill='#c0e5c9' x='781' y='321' width='38' height='24' rx='2'/><text class='middle dark' x='800' y='333' dy='.35em'>17%</text></g>
<g class='cell'><title>2025-01-06, W13: 154 of 955 (16%)</title><rect fill='#c2e6cb' x='821' y='321' width='38' height='24' rx='2'/><text class='middle dark' x='840' y='333' dy='.35em'>16%</text></g>
<g class='cell'><title>2025-01-06, W14: 145 of 955 (15%)</title><rect fill='#c6e7cd' x='861' y='321' width='38' height='24' rx='2'/><text class='middle dark' x='880' y='333' dy='.35em'>15%</text></g>
<g class='cell'><title>2025-01-06, W15: 48 of 955 (5%)</title><rect fill='#e7f4e5' x='901' y='321' width='38' height='24' rx='2'/><text class='middle dark' x='920' y='333' dy='.35em'>5%</text></g>
<g class='cell'><title>2025-01-06, W16: 148 of 955 (15%)</title><rect fill='#c5e7cd' x='941' y='321' width='38' height='24' rx='2'/><text class='middle dark' x='960' y='333' dy='.35em'>15%</text></g>
<g class='cell'><title>2025-01-06, W17: 141 of 955 (15%)</title><rect fill='#c7e7ce' x='981' y='321' width='38' height='24' rx='2'/><text class='middle dark' x='1000' y='333' dy='.35em'>15%</text></g>
<g class='cell'><title>2025-01-06, W18: 125 of 955 (13%)</title><rect fill='#ccead2' x='1021' y='321' width='38' height='24' rx='2'/><text class='middle dark' x='1040' y='333' dy='.35em'>13%</text></g>
<g class='cell'><title>2025-01-06, W19: 138 of 955 (14%)</title><rect fill='#c8e8cf' x='1061' y='321' width='38' height='24' rx='2'/><text class='middle dark' x='1080' y='333' dy='.35em'>14%</text></g>
<g class='cell'><title>2025-01-06, W20: 141 of 955 (15%)</title><rect fill='#c7e7ce' x='1101' y='321' width='38' height='24' rx='2'/><text class='middle dark' x='1120' y='333' dy='.35em'>15%</text></g>
<g class='unfinished'><title>2025-01-06, W21 so far: 64 of 955 (7%)</title><rect class='hatched' x='1141' y='321' width='38' height='24' rx='2'/><text class='middle quiet' x='1160' y='333' dy='.35em'>7%</text></g>
</g>
<g class='row'><title>Cohort of 2025-01-13</title><text class='dark' x='194' y='359' dy='.35em'>2025-01-13</text><text class='end dark' x='330' y='359' dy='.35em'>817</text><g class='cell'><title>2025-01-13, W1: 413 of 817 (51%)</title><rect fill='#2f81b4' x='341' y='347' width='38' height='24' rx='2'/><text class='middle light' x='360' y='359' dy='.35em'>51%</text></g>
<g class='cell'><title>2025-01-13, W2: 301 of 817 (37%)</title><rect fill='#61b5c4' x='381' y='347' width='38' height='24' rx='2'/><text class='middle dark' x='400' y='359' dy='.35em'>37%</text></g>
<g class='cell'><title>2025-01-13, W3: 274 of 817 (34%)</title><rect fill='#6fbfc6' x='421' y='347' width='38' height='24' rx='2'/><text class='middle dark' x='440' y='359' dy='.35em'>34%</text></g>
<g class='cell'><title>2025-01-13, W4: 286 of 817 (35%)</title><rect fill='#68bcc6' x='461' y='347' width='38' height='24' rx='2'/><text class='middle dark' x='480' y='359' dy='.35em'>35%</text></g>
<g class='cell'><title>2025-01-13, W5: 235 of 817 (29%)</title><rect fill='#87cac7' x='501' y='347' width='38' height='24' rx='2'/><text class='middle dark' x='520' y='359' dy='.35em'>29%</text></g>
<g class='cell'><title>2025-01-13, W6: 166 of 817 (20%)</title><rect fill='#b0dec8' x='541' y='347' width='38' height='24' rx='2'/><text class='middle dark' x='560' y='359' dy='.35em'>20%</text></g>
<g class='cell'><title>2025-01-13, W7: 159 of 817 (19%)</title><rect fill='#b4e0c8' x='581' y='347' width='38' height='24' rx='2'/><text class='middle dark' x='600' y='359' dy='.35em'>19%</text></g>
<g class='cell'><title>2025-01-13, W8: 152 of 817 (19%)</title><rect fill='#b9e1c8' x='621' y='347' width='38' height='24' rx='2'/><text class='middle dark' x='640' y='359' dy='.35em'>19%</text></g>
<g class='cell'><title>2025-01-13, W9: 139 of 817 (17%)</title><rect fill='#c0e5c9' x='661' y='347' width='38' height='24' rx='2'/><text class='middle dark' x='680' y='359' dy='.35em'>17%</text></g>
<g class='cell'><title>2025-01-13, W10: 131 of 817 (16%)</title><rect fill='#c3e6cb' x='701' y='347' width='38' height='24' rx='2'/><text class='middle dark' x='720' y='359' dy='.35em'>16%</text></g>
<g class='cell'><title>2025-01-13, W11: 126 of 817 (15%)</title><rect fill='#c5e7cd' x='741' y='347' width='38' height='24' rx='2'/><text class='middle dark' x='760' y='359' dy='.35em'>15%</text></g>
<g class='cell'><title>2025-01-13, W12: 123 of 817 (15%)</title><rect fill='#c6e7ce' x='781' y='347' width='38' height='24' rx='2'/><text class='middle dark' x='800' y='359' dy='.35em'>15%</text></g>
<g class='cell'><title>2025-01-13, W13: 121 of 817 (15%)</title><rect fill='#c7e7ce' x='821' y='347' width='38' height='24' rx='2'/><text class='middle dark' x='840' y='359' dy='.35em'>15%</text></g>
<g class='cell'><title>2025-01-13, W14: 47 of 817 (6%)</title><rect fill='#e4f3e3' x='861' y='347' width='38' height='24' rx='2'/><text class='middle dark' x='880' y='359' dy='.35em'>6%</text></g>
<g class='cell'><title>2025-01-13, W15: 120 of 817 (15%)</title><rect fill='#c7e8ce' x='901' y='347' width='38' height='24' rx='2'/><text class='middle dark' x='920' y='359' dy='.35em'>15%</text></g>
<g class='cell'><title>2025-01-13, W16: 115 of 817 (14%)</title><rect fill='#c9e8d0' x='941' y='347' width='38' height='24' rx='2'/><text class='middle dark' x='960' y='359' dy='.35em'>14%</text></g>
<g class='cell'><title>2025-01-13, W17: 126 of 817 (15%)</title><rect fill='#c5e7cd' x='981' y='347' width='38' height='24' rx='2'/><text class='middle dark' x='1000' y='359' dy='.35em'>15%</text></g>
<g class='cell'><title>2025-01-13, W18: 106 of 817 (13%)</title><rect fill='#cdead2' x='1021' y='347' width='38' height='24' rx='2'/><text class='middle dark' x='1040' y='359' dy='.35em'>13%</text></g>
<g class='cell'><title>2025-01-13, W19: 111 of 817 (14%)</title><rect fill='#cbe9d1' x='1061' y='347' width='38' height='24' rx='2'/><text class='middle dark' x='1080' y='359' dy='.35em'>14%</text></g>
<g class='unfinished'><title>2025-01-13, W20 so far: 63 of 817 (8%)</title><rect class='hatched' x='1101' y='347' width='38' height='24' rx='2'/><text class='middle quiet' x='1120' y='359' dy='.35em'>8%</text></g>
</g>
<g class='row'><title>Cohort of 2025-01-20</title><text class='dark' x='194' y='385' dy='.35em'>2025-01-20</text><text class='end dark' x='330' y='385' dy='.35em'>1,032</text><g class='cell'><title>2025-01-20, W1: 503 of 1,032 (49%)</title><rect fill='#3688b6' x='341' y='373' width='38' height='24' rx='2'/><text class='middle light' x='360' y='385' dy='.35em'>49%</text></g>
<g class='cell'><title>2025-01-20, W2: 403 of 1,032 (39%)</title><rect fill='#59adc1' x='381' y='373' width='38' height='24' rx='2'/><text class='middle dark' x='400' y='385' dy='.35em'>39%</text></g>
<g class='cell'><title>2025-01-20, W3: 382 of 1,032 (37%)</title><rect fill='#61b4c4' x='421' y='373' width='38' height='24' rx='2'/><text class='middle dark' x='440' y='385' dy='.35em'>37%</text></g>
<g class='cell'><title>2025-01-20, W4: 344 of 1,032 (33%)</title><rect fill='#70c0c6' x='461' y='373' width='38' height='24' rx='2'/><text class='middle dark' x='480' y='385' dy='.35em'>33%</text></g>
<g class='cell'><title>2025-01-20, W5: 326 of 1,032 (32%)</title><rect fill='#79c4c6' x='501' y='373' width='38' height='24' rx='2'/><text class='middle dark' x='520' y='385' dy='.35em'>32%</text></g>
<g class='cell'><title>2025-01-20, W6: 222 of 1,032 (22%)</title><rect fill='#aadbc8' x='541' y='373' width='38' height='24' rx='2'/><text class='middle dark' x='560' y='385' dy='.35em'>22%</text></g>
<g class='cell'><title>2025-01-20, W7: 234 of 1,032 (23%)</title><rect fill='#a5d8c7' x='581' y='373' width='38' height='24' rx='2'/><text class='middle dark' x='600' y='385' dy='.35em'>23%</text></g>
<g class='cell'><title>2025-01-20, W8: 213 of 1,032 (21%)</title><rect fill='#afddc8' x='621' y='373' width='38' height='24' rx='2'/><text class='middle dark' x='640' y='385' dy='.35em'>21%</text></g>
<g class='cell'><title>2025-01-20, W9: 193 of 1,032 (19%)</title><rect fill='#b8e1c8' x='661' y='373' width='38' height='24' rx='2'/><text class='middle dark' x='680' y='385' dy='.35em'>19%</text></g>
<g class='cell'><title>2025-01-20, W10: 185 of 1,032 (18%)</title><rect fill='#bce3c8' x='701' y='373' width='38' height='24' rx='2'/><text class='middle dark' x='720' y='385' dy='.35em'>18%</text></g>
<g class='cell'><title>2025-01-20, W11: 184 of 1,032 (18%)</title><rect fill='#bce3c8' x='741' y='373' width='38' height='24' rx='2'/><text class='middle dark' x='760' y='385' dy='.35em'>18%</text></g>
<g class='cell'><title>2025-01-20, W12: 176 of 1,032 (17%)</title><rect fill='#bfe5c9' x='781' y='373' width='38' height='24' rx='2'/><text class='middle dark' x='800' y='385' dy='.35em'>17%</text></g>
<g class='cell'><title>2025-01-20, W13: 85 of 1,032 (8%)</title><rect fill='#dcf0dd' x='821' y='373' width='38' height='24' rx='2'/><text class='middle dark' x='840' y='385' dy='.35em'>8%</text></g>
<g class='cell'><title>2025-01-20, W14: 167 of 1,032 (16%)</title><rect fill='#c2e6cb' x='861' y='373' width='38' height='24' rx='2'/><text class='middle dark' x='880' y='385' dy='.35em'>16%</text></g>
<g class='cell'><title>2025-01-20, W15: 173 of 1,032 (17%)</title><rect fill='#c0e5ca' x='901' y='373' width='38' height='24' rx='2'/><text class='middle dark' x='920' y='385' dy='.35em'>17%</text></g>
<g class='cell'><title>2025-01-20, W16: 156 of 1,032 (15%)</title><rect fill='#c6e7cd' x='941' y='373' width='38' height='24' rx='2'/><text class='middle dark' x='960' y='385' dy='.35em'>15%</text></g>
<g class='cell'><title>2025-01-20, W17: 159 of 1,032 (15%)</title><rect fill='#c5e7cd' x='981' y='373' width='38' height='24' rx='2'/><text class='middle dark' x='1000' y='385' dy='.35em'>15%</text></g>
<g class='cell'><title>2025-01-20, W18: 162 of 1,032 (16%)</title><rect fill='#c4e6cc' x='1021' y='373' width='38' height='24' rx='2'/><text class='middle dark' x='1040' y='385' dy='.35em'>16%</text></g>
<g class='unfinished'><title>2025-01-20, W19 so far: 80 of 1,032 (8%)</title><rect class='hatched' x='1061' y='373' width='38' height='24' rx='2'/><text class='middle quiet' x='1080' y='385' dy='.35em'>8%</text></g>
</g>
<g class='row'><title>Cohort of 2025-01-27</title><text class='dark' x='194' y='411' dy='.35em'>2025-01-27</text><text class='end dark' x='330' y='411' dy='.35em'>856</text><g class='cell'><title>2025-01-27, W1: 464 of 856 (54%)</title><rect fill='#2673ac' x='341' y='399' width='38' height='24' rx='2'/><text class='middle light' x='360' y='411' dy='.35em'>54%</text></g>
<g class='cell'><title>2025-01-27, W2: 361 of 856 (42%)</title><rect fill='#4ea1be' x='381' y='399' width='38' height='24' rx='2'/><text class='middle dark' x='400' y='411' dy='.35em'>42%</text></g>
<g class='cell'><title>2025-01-27, W3: 338 of 856 (39%)</title><rect fill='#58abc1' x='421' y='399' width='38' height='24' rx='2'/><text class='middle dark' x='440' y='411' dy='.35em'>39%</text></g>
<g class='cell'><title>2025-01-27, W4: 316 of 856 (37%)</title><rect fill='#61b5c4' x='461' y='399' width='38' height='24' rx='2'/><text class='middle dark' x='480' y='411' dy='.35em'>37%</text></g>
<g class='cell'><title>2025-01-27, W5: 266 of 856 (31%)</title><rect fill='#7bc5c6' x='501' y='399' width='38' height='24' rx='2'/><text class='middle dark' x='520' y='411' dy='.35em'>31%</text></g>
<g class='cell'><title>2025-01-27, W6: 181 of 856 (21%)</title><rect fill='#acdcc8' x='541' y='399' width='38' height='24' rx='2'/><text class='middle dark' x='560' y='411' dy='.35em'>21%</text></g>
<g class='cell'><title>2025-01-27, W7: 164 of 856 (19%)</title><rect fill='#b6e0c8' x='581' y='399' width='38' height='24' rx='2'/><text class='middle dark' x='600' y='411' dy='.35em'>19%</text></g>
<g class='cell'><title>2025-01-27, W8: 163 of 856 (19%)</title><rect fill='#b6e0c8' x='621' y='399' width='38' height='24' rx='2'/><text class='middle dark' x='640' y='411' dy='.35em'>19%</text></g>
<g class='cell'><title>2025-01-27, W9: 174 of 856 (20%)</title><rect fill='#b0dec8' x='661' y='399' width='38' height='24' rx='2'/><text class='middle dark' x='680' y='411' dy='.35em'>20%</text></g>
<g class='cell'><title>2025-01-27, W10: 168 of 856 (20%)</title><rect fill='#b4dfc8' x='701' y='399' width='38' height='24' rx='2'/><text class='middle dark' x='720' y='411' dy='.35em'>20%</text></g>
<g class='cell'><title>2025-01-27, W11: 148 of 856 (17%)</title><rect fill='#bfe4c8' x='741' y='399' width='38' height='24' rx='2'/><text class='middle dark' x='760' y='411' dy='.35em'>17%</text></g>
<g class='cell'><title>2025-01-27, W12: 65 of 856 (8%)</title><rect fill='#def0df' x='781' y='399' width='38' height='24' rx='2'/><text class='middle dark' x='800' y='411' dy='.35em'>8%</text></g>
<g class='cell'><title>2025-01-27, W13: 145 of 856 (17%)</title><rect fill='#c0e5c9' x='821' y='399' width='38' height='24' rx='2'/><text class='middle dark' x='840' y='411' dy='.35em'>17%</text></g>
<g class='cell'><title>2025-01-27, W14: 152 of 856 (18%)</title><rect fill='#bde3c8' x='861' y='399' width='38' height='24' rx='2'/><text class='middle dark' x='880' y='411' dy='.35em'>18%</text></g>
<g class='cell'><title>2025-01-27, W15: 127 of 856 (15%)</title><rect fill='#c7e7ce' x='901' y='399' width='38' height='24' rx='2'/><text class='middle dark' x='920' y='411' dy='.35em'>15%</text></g>
<g class='cell'><title>2025-01-27, W16: 136 of 856 (16%)</title><rect fill='#c3e6cc' x='941' y='399' width='38' height='24' rx='2'/><text class='middle dark' x='960' y='411' dy='.35em'>16%</text></g>
<g class='cell'><title>2025-01-27, W17: 134 of 856 (16%)</title><rect fill='#c4e6cc' x='981' y='399' width='38' height='24' rx='2'/><text class='middle dark' x='1000' y='411' dy='.35em'>16%</text></g>
<g class='unfinished'><title>2025-01-27, W18 so far: 66 of 856 (8%)</title><rect class='hatched' x='1021' y='399' width='38' height='24' rx='2'/><text class='middle quiet' x='1040' y='411' dy='.35em'>8%</text></g>
</g>
<g class='row'><title>Cohort of 2025-02-03</title><text class='dark' x='194' y='437' dy='.35em'>2025-02-03</text><text class='end dark' x='330' y='437' dy='.35em'>904</text><g class='cell'><title>2025-02-03, W1: 457 of 904 (51%)</title><rect fill='#2f81b4' x='341' y='425' width='38' height='24' rx='2'/><text class='middle light' x='360' y='437' dy='.35em'>51%</text></g>
<g class='cell'><title>2025-02-03, W2: 386 of 904 (43%)</title><rect fill='#4c9fbd' x='381' y='425' width='38' height='24' rx='2'/><text class='middle dark' x='400' y='437' dy='.35em'>43%</text></g>
<g class='cell'><title>2025-02-03, W3: 325 of 904 (36%)</title><rect fill='#65b8c5' x='421' y='425' width='38' height='24' rx='2'/><text class='middle dark' x='440' y='437' dy='.35em'>36%</text></g>
<g class='cell'><title>2025-02-03, W4: 309 of 904 (34%)</title><rect fill='#6cbec6' x='461' y='425' width='38' height='24' rx='2'/><text class='middle dark' x='480' y='437' dy='.35em'>34%</text></g>
<g class='cell'><title>2025-02-03, W5: 305 of 904 (34%)</title><rect fill='#6ebfc6' x='501' y='425' width='38' height='24' rx='2'/><text class='middle dark' x='520' y='437' dy='.35em'>34%</text></g>
<g class='cell'><title>2025-02-03, W6: 191 of 904 (21%)</title><rect fill='#acdcc8' x='541' y='425' width='38' height='24' rx='2'/><text class='middle dark' x='560' y='437' dy='.35em'>21%</text></g>
<g class='cell'><title>2025-02-03, W7: 179 of 904 (20%)</title><rect fill='#b3dfc8' x='581' y='425' width='38' height='24' rx='2'/><text class='middle dark' x='600' y='437' dy='.35em'>20%</text></g>
<g class='cell'><title>2025-02-03, W8: 180 of 904 (20%)</title><rect fill='#b2dec8' x='621' y='425' width='38' height='24' rx='2'/><text class='middle dark' x='640' y='437' dy='.35em'>20%</text></g>
<g class='cell'><title>2025-02-03, W9: 175 of 904 (19%)</title><rect fill='#b5e0c8' x='661' y='425' width='38' height='24' rx='2'/><text class='middle dark' x='680' y='437' dy='.35em'>19%</text></g>
<g class='cell'><title>2025-02-03, W10: 169 of 904 (19%)</title><rect fill='#b8e1c8' x='701' y='425' width='38' height='24' rx='2'/><text class='middle dark' x='720' y='437' dy='.35em'>19%</text></g>
<g class='cell'><title>2025-02-03, W11: 64 of 904 (7%)</title><rect fill='#e0f1e0' x='741' y='425' width='38' height='24' rx='2'/><text class='middle dark' x='760' y='437' dy='.35em'>7%</text></g>
<g class='cell'><title>2025-02-03, W12: 156 of 904 (17%)</title><rect fill='#bfe4c9' x='781' y='425' width='38' height='24' rx='2'/><text class='middle dark' x='800' y='437' dy='.35em'>17%</text></g>
<g class='cell'><title>2025-02-03, W13: 152 of 904 (17%)</title><rect fill='#c0e5ca' x='821' y='425' width='38' height='24' rx='2'/><text class='middle dark' x='840' y='437' dy='.35em'>17%</text></g>
<g class='cell'><title>2025-02-03, W14: 148 of 904 (16%)</title><rect fill='#c2e5cb' x='861' y='425' width='38' height='24' rx='2'/><text class='middle dark' x='880' y='437' dy='.35em'>16%</text></g>
<g class='cell'><title>2025-02-03, W15: 146 of 904 (16%)</title><rect fill='#c2e6cb' x='901' y='425' width='38' height='24' rx='2'/><text class='middle dark' x='920' y='437' dy='.35em'>16%</text></g>
<g class='cell'><title>2025-02-03, W16: 146 of 904 (16%)</title><rect fill='#c2e6cb' x='941' y='425' width='38' height='24' rx='2'/><text class='middle dark' x='960' y='437' dy='.35em'>16%</text></g>
<g class='unfinished'><title>2025-02-03, W17 so far: 77 of 904 (9%)</title><rect class='hatched' x='981' y='425' width='38' height='24' rx='2'/><text class='middle quiet' x='1000' y='437' dy='.35em'>9%</text></g>
</g>
<g class='row'><title>Cohort of 2025-02-10</title><text class='dark' x='194' y='463' dy='.35em'>2025-02-10</text><text class='end dark' x='330' y='463' dy='.35em'>842</text><g class='cell'><title>2025-02-10, W1: 435 of 842 (52%)</title><rect fill='#2b7db3' x='341' y='451' width='38' height='24' rx='2'/><text class='middle light' x='360' y='463' dy='.35em'>52%</text></g>
<g class='cell'><title>2025-02-10, W2: 364 of 842 (43%)</title><rect fill='#4a9dbd' x='381' y='451' width='38' height='24' rx='2'/><text class='middle dark' x='400' y='463' dy='.35em'>43%</text></g>
<g class='cell'><title>2025-02-10, W3: 325 of 842 (39%)</title><rect fill='#5baec2' x='421' y='451' width='38' height='24' rx='2'/><text class='middle dark' x='440' y='463' dy='.35em'>39%</text></g>
<g class='cell'><title>2025-02-10, W4: 290 of 842 (34%)</title><rect fill='#6bbdc6' x='461' y='451' width='38' height='24' rx='2'/><text class='middle dark' x='480' y='463' dy='.35em'>34%</text></g>
<g class='cell'><title>2025-02-10, W5: 267 of 842 (32%)</title><rect fill='#78c4c6' x='501' y='451' width='38' height='24' rx='2'/><text class='middle dark' x='520' y='463' dy='.35em'>32%</text></g>
<g class='cell'><title>2025-02-10, W6: 183 of 842 (22%)</title><rect fill='#a9dac8' x='541' y='451' width='38' height='24' rx='2'/><text class='middle dark' x='560' y='463' dy='.35em'>22%</text></g>
<g class='cell'><title>2025-02-10, W7: 186 of 842 (22%)</title><rect fill='#a7dac7' x='581' y='451' width='38' height='24' rx='2'/><text class='middle dark' x='600' y='463' dy='.35em'>22%</text></g>
<g class='cell'><title>2025-02-10, W8: 166 of 842 (20%)</title><rect fill='#b3dfc8' x='621' y='451' width='38' height='24' rx='2'/><text class='middle dark' x='640' y='463' dy='.35em'>20%</text></g>
<g class='cell'><title>2025-02-10, W9: 168 of 842 (20%)</title><rect fill='#b2dec8' x='661' y='451' width='38' height='24' rx='2'/><text class='middle dark' x='680' y='463' dy='.35em'>20%</text></g>
<g class='cell'><title>2025-02-10, W10: 77 of 842 (9%)</title><rect fill='#d9efdb' x='701' y='451' width='38' height='24' rx='2'/><text class='middle dark' x='720' y='463' dy='.35em'>9%</text></g>
<g class='cell'><title>2025-02-10, W11: 167 of 842 (20%)</title><rect fill='#b3dfc8' x='741' y='451' width='38' height='24' rx='2'/><text class='middle dark' x='760' y='463' dy='.35em'>20%</text></g>
<g class='cell'><title>2025-02-10, W12: 158 of 842 (19%)</title><rect fill='#b8e1c8' x='781' y='451' width='38' height='24' rx='2'/><text class='middle dark' x='800' y='463' dy='.35em'>19%</text></g>
<g class='cell'><title>2025-02-10, W13: 150 of 842 (18%)</title><rect fill='#bce3c8' x='821' y='451' width='38' height='24' rx='2'/><text class='middle dark' x='840' y='463' dy='.35em'>18%</text></g>
<g class='cell'><title>2025-02-10, W14: 150 of 842 (18%)</title><rect fill='#bce3c8' x='861' y='451' width='38' height='24' rx='2'/><text class='middle dark' x='880' y='463' dy='.35em'>18%</text></g>
<g class='cell'><title>2025-02-10, W15: 144 of 842 (17%)</title><rect fill='#bfe5c9' x='901' y='451' width='38' height='24' rx='2'/><text class='middle dark' x='920' y='463' dy='.35em'>17%</text></g>
<g class='unfinished'><title>2025-02-10, W16 so far: 82 of 842 (10%)</title><rect class='hatched' x='941' y='451' width='38' height='24' rx='2'/><text class='middle quiet' x='960' y='463' dy='.35em'>10%</text></g>
</g>
<g class='row'><title>Cohort of 2025-02-17</title><text class='dark' x='194' y='489' dy='.35em'>2025-02-17</text><text class='end dark' x='330' y='489' dy='.35em'>1,572</text><g class='cell'><title>2025-02-17, W1: 451 of 1,572 (29%)</title><rect fill='#87cac7' x='341' y='477' width='38' height='24' rx='2'/><text class='middle dark' x='360' y='489' dy='.35em'>29%</text></g>
<g class='cell'><title>2025-02-17, W2: 354 of 1,572 (23%)</title><rect fill='#a5d9c7' x='381' y='477' width='38' height='24' rx='2'/><text class='middle dark' x='400' y='489' dy='.35em'>23%</text></g>
<g class='cell'><title>2025-02-17, W3: 315 of 1,572 (20%)</title><rect fill='#b2dec8' x='421' y='477' width='38' height='24' rx='2'/><text class='middle dark' x='440' y='489' dy='.35em'>20%</text></g>
<g class='cell'><title>2025-02-17, W4: 298 of 1,572 (19%)</title><rect fill='#b7e1c8' x='461' y='477' width='38' height='24' rx='2'/><text class='middle dark' x='480' y='489' dy='.35em'>19%</text></g>
<g class='cell'><title>2025-02-17, W5: 280 of 1,572 (18%)</title><rect fill='#bce3c8' x='501' y='477' width='38' height='24' rx='2'/><text class='middle dark' x='520' y='489' dy='.35em'>18%</text></g>
<g class='cell'><title>2025-02-17, W6: 190 of 1,572 (12%)</title><rect fill='#d0ebd4' x='541' y='477' width='38' height='24' rx='2'/><text class='middle dark' x='560' y='489' dy='.35em'>12%</text></g>
<g class='cell'><title>2025-02-17, W7: 188 of 1,572 (12%)</title><rect fill='#d0ebd5' x='581' y='477' width='38' height='24' rx='2'/><text class='middle dark' x='600' y='489' dy='.35em'>12%</text></g>
<g class='cell'><title>2025-02-17, W8: 165 of 1,572 (10%)</title><rect fill='#d5edd8' x='621' y='477' width='38' height='24' rx='2'/><text class='middle dark' x='640' y='489' dy='.35em'>10%</text></g>
<g class='cell'><title>2025-02-17, W9: 63 of 1,572 (4%)</title><rect fill='#eaf5e7' x='661' y='477' width='38' height='24' rx='2'/><text class='middle dark' x='680' y='489' dy='.35em'>4%</text></g>
<g class='cell'><title>2025-02-17, W10: 169 of 1,572 (11%)</title><rect fill='#d4ecd7' x='701' y='477' width='38' height='24' rx='2'/><text class='middle dark' x='720' y='489' dy='.35em'>11%</text></g>
<g class='cell'><title>2025-02-17, W11: 163 of 1,572 (10%)</title><rect fill='#d5edd8' x='741' y='477' width='38' height='24' rx='2'/><text class='middle dark' x='760' y='489' dy='.35em'>10%</text></g>
<g class='cell'><title>2025-02-17, W12: 159 of 1,572 (10%)</title><rect fill='#d6edd9' x='781' y='477' width='38' height='24' rx='2'/><text class='middle dark' x='800' y='489' dy='.35em'>10%</text></g>
<g class='cell'><title>2025-02-17, W13: 151 of 1,572 (10%)</title><rect fill='#d8eeda' x='821' y='477' width='38' height='24' rx='2'/><text class='middle dark' x='840' y='489' dy='.35em'>10%</text></g>
<g class='cell'><title>2025-02-17, W14: 153 of 1,572 (10%)</title><rect fill='#d7eeda' x='861' y='477' width='38' height='24' rx='2'/><text class='middle dark' x='880' y='489' dy='.35em'>10%</text></g>
<g class='unfinished'><title>2025-02-17, W15 so far: 85 of 1,572 (5%)</title><rect class='hatched' x='901' y='477' width='38' height='24' rx='2'/><text class='middle quiet' x='920' y='489' dy='.35em'>5%</text></g>
</g>
<g class='row'><title>Cohort of 2025-02-24</title><text class='dark' x='194' y='515' dy='.35em'>2025-02-24</text><text class='end dark' x='330' y='515' dy='.35em'>782</text><g class='cell'><title>2025-02-24, W1: 404 of 782 (52%)</title><rect fill='#2b7db3' x='341' y='503' width='38' height='24' rx='2'/><text class='middle light' x='360' y='515' dy='.35em'>52%</text></g>
<g class='cell'><title>2025-02-24, W2: 339 of 782 (43%)</title><rect fill='#499dbc' x='381' y='503' width='38' height='24' rx='2'/><text class='middle dark' x='400' y='515' dy='.35em'>43%</text></g>
<g class='cell'><title>2025-02-24, W3: 305 of 782 (39%)</title><rect fill='#59adc1' x='421' y='503' width='38' height='24' rx='2'/><text class='middle dark' x='440' y='515' dy='.35em'>39%</text></g>
<g class='cell'><title>2025-02-24, W4: 262 of 782 (34%)</title><rect fill='#6fbfc6' x='461' y='503' width='38' height='24' rx='2'/><text class='middle dark' x='480' y='515' dy='.35em'>34%</text></g>
<g class='cell'><title>2025-02-24, W5: 249 of 782 (32%)</title><rect fill='#78c3c6' x='501' y='503' width='38' height='24' rx='2'/><text class='middle dark' x='520' y='515' dy='.35em'>32%</text></g>
<g class='cell'><title>2025-02-24, W6: 176 of 782 (23%)</title><rect fill='#a5d9c7' x='541' y='503' width='38' height='24' rx='2'/><text class='middle dark' x='560' y='515' dy='.35em'>23%</text></g>
<g class='cell'><title>2025-02-24, W7: 167 of 782 (21%)</title><rect fill='#abdbc8' x='581' y='503' width='38' height='24' rx='2'/><text class='middle dark' x='600' y='515' dy='.35em'>21%</text></g>
<g class='cell'><title>2025-02-24, W8: 63 of 782 (8%)</title><rect fill='#ddf0de' x='621' y='503' width='38' height='24' rx='2'/><text class='middle dark' x='640' y='515' dy='.35em'>8%</text></g>
<g class='cell'><title>2025-02-24, W9: 160 of 782 (20%)</title><rect fill='#afddc8' x='661' y='503' width='38' height='24' rx='2'/><text class='middle dark' x='680' y='515' dy='.35em'>20%</text></g>
<g class='cell'><title>2025-02-24, W10: 175 of 782 (22%)</title><rect fill='#a6d9c7' x='701' y='503' width='38' height='24' rx='2'/><text class='middle dark' x='720' y='515' dy='.35em'>22%</text></g>
<g class='cell'><title>2025-02-24, W11: 162 of 782 (21%)</title><rect fill='#aeddc8' x='741' y='503' width='38' height='24' rx='2'/><text class='middle dark' x='760' y='515' dy='.35em'>21%</text></g>
<g class='cell'><title>2025-02-24, W12: 150 of 782 (19%)</title><rect fill='#b6e0c8' x='781' y='503' width='38' height='24' rx='2'/><text class='middle dark' x='800' y='515' dy='.35em'>19%</text></g>
<g class='cell'><title>2025-02-24, W13: 144 of 782 (18%)</title><rect fill='#bae2c8' x='821' y='503' width='38' height='24' rx='2'/><text class='middle dark' x='840' y='515' dy='.35em'>18%</text></g>
<g class='unfinished'><title>2025-02-24, W14 so far: 85 of 782 (11%)</title><rect class='hatched' x='861' y='503' width='38' height='24' rx='2'/><text class='middle quiet' x='880' y='515' dy='.35em'>11%</text></g>
</g>
<g class='row'><title>Cohort of 2025-03-03</title><text class='dark' x='194' y='541' dy='.35em'>2025-03-03</text><text class='end dark' x='330' y='541' dy='.35em'>805</text><g class='cell'><title>2025-03-03, W1: 406 of 805 (50%)</title><rect fill='#3082b4' x='341' y='529' width='38' height='24' rx='2'/><text class='middle light' x='360' y='541' dy='.35em'>50%</text></g>
<g class='cell'><title>2025-03-03, W2: 349 of 805 (43%)</title><rect fill='#499cbc' x='381' y='529' width='38' height='24' rx='2'/><text class='middle dark' x='400' y='541' dy='.35em'>43%</text></g>
<g class='cell'><title>2025-03-03, W3: 313 of 805 (39%)</title><rect fill='#5aadc2' x='421' y='529' width='38' height='24' rx='2'/><text class='middle dark' x='440' y='541' dy='.35em'>39%</text></g>
<g class='cell'><title>2025-03-03, W4: 270 of 805 (34%)</title><rect fill='#6fbfc6' x='461' y='529' width='38' height='24' rx='2'/><text class='middle dark' x='480' y='541' dy='.35em'>34%</text></g>
<g class='cell'><title>2025-03-03, W5: 263 of 805 (33%)</title><rect fill='#73c1c6' x='501' y='529' width='38' height='24' rx='2'/><text class='middle dark' x='520' y='541' dy='.35em'>33%</text></g>
<g class='cell'><title>2025-03-03, W6: 161 of 805 (20%)</title><rect fill='#b2dec8' x='541' y='529' width='38' height='24' rx='2'/><text class='middle dark' x='560' y='541' dy='.35em'>20%</text></g>
<g class='cell'><title>2025-03-03, W7: 65 of 805 (8%)</title><rect fill='#ddf0de' x='581' y='529' width='38' height='24' rx='2'/><text class='middle dark' x='600' y='541' dy='.35em'>8%</text></g>
<g class='cell'><title>2025-03-03, W8: 154 of 805 (19%)</title><rect fill='#b6e0c8' x='621' y='529' width='38' height='24' rx='2'/><text class='middle dark' x='640' y='541' dy='.35em'>19%</text></g>
<g class='cell'><title>2025-03-03, W9: 160 of 805 (20%)</title><rect fill='#b2dfc8' x='661' y='529' width='38' height='24' rx='2'/><text class='middle dark' x='680' y='541' dy='.35em'>20%</text></g>
<g class='cell'><title>2025-03-03, W10: 149 of 805 (19%)</title><rect fill='#b9e2c8' x='701' y='529' width='38' height='24' rx='2'/><text class='middle dark' x='720' y='541' dy='.35em'>19%</text></g>
<g class='cell'><title>2025-03-03, W11: 134 of 805 (17%)</title><rect fill='#c1e5ca' x='741' y='529' width='38' height='24' rx='2'/><text class='middle dark' x='760' y='541' dy='.35em'>17%</text></g>
<g class='cell'><title>2025-03-03, W12: 140 of 805 (17%)</title><rect fill='#bee4c8' x='781' y='529' width='38' height='24' rx='2'/><text class='middle dark' x='800' y='541' dy='.35em'>17%</text></g>
<g class='unfinished'><title>2025-03-03, W13 so far: 72 of 805 (9%)</title><rect class='hatched' x='821' y='529' width='38' height='24' rx='2'/><text class='middle quiet' x='840' y='541' dy='.35em'>9%</text></g>
</g>
<g class='row'><title>Cohort of 2025-03-10</title><text class='dark' x='194' y='567' dy='.35em'>2025-03-10</text><text class='end dark' x='330' y='567' dy='.35em'>789</text><g class='cell'><title>2025-03-10, W1: 423 of 789 (54%)</title><rect fill='#2776ae' x='341' y='555' width='38' height='24' rx='2'/><text class='middle light' x='360' y='567' dy='.35em'>54%</text></g>
<g class='cell'><title>2025-03-10, W2: 334 of 789 (42%)</title><rect fill='#4da0be' x='381' y='555' width='38' height='24' rx='2'/><text class='middle dark' x='400' y='567' dy='.35em'>42%</text></g>
<g class='cell'><title>2025-03-10, W3: 280 of 789 (35%)</title><rect fill='#66bac5' x='421' y='555' width='38' height='24' rx='2'/><text class='middle dark' x='440' y='567' dy='.35em'>35%</text></g>
<g class='cell'><title>2025-03-10, W4: 259 of 789 (33%)</title><rect fill='#73c1c6' x='461' y='555' width='38' height='24' rx='2'/><text class='middle dark' x='480' y='567' dy='.35em'>33%</text></g>
<g class='cell'><title>2025-03-10, W5: 246 of 789 (31%)</title><rect fill='#7bc5c6' x='501' y='555' width='38' height='24' rx='2'/><text class='middle dark' x='520' y='567' dy='.35em'>31%</text></g>
<g class='cell'><title>2025-03-10, W6: 64 of 789 (8%)</title><rect fill='#ddf0dd' x='541' y='555' width='38' height='24' rx='2'/><text class='middle dark' x='560' y='567' dy='.35em'>8%</text></g>
<g class='cell'><title>2025-03-10, W7: 158 of 789 (20%)</title><rect fill='#b2dec8' x='581' y='555' width='38' height='24' rx='2'/><text class='middle dark' x='600' y='567' dy='.35em'>20%</text></g>
<g class='cell'><title>2025-03-10, W8: 160 of 789 (20%)</title><rect fill='#b0dec8' x='621' y='555' width='38' height='24' rx='2'/><text class='middle dark' x='640' y='567' dy='.35em'>20%</text></g>
<g class='cell'><title>2025-03-10, W9: 147 of 789 (19%)</title><rect fill='#b8e1c8' x='661' y='555' width='38' height='24' rx='2'/><text class='middle dark' x='680' y='567' dy='.35em'>19%</text></g>
<g class='cell'><title>2025-03-10, W10: 142 of 789 (18%)</title><rect fill='#bce3c8' x='701' y='555' width='38' height='24' rx='2'/><text class='middle dark' x='720' y='567' dy='.35em'>18%</text></g>
<g class='cell'><title>2025-03-10, W11: 145 of 789 (18%)</title><rect fill='#bae2c8' x='741' y='555' width='38' height='24' rx='2'/><text class='middle dark' x='760' y='567' dy='.35em'>18%</text></g>
<g class='unfinished'><title>2025-03-10, W12 so far: 55 of 789 (7%)</title><rect class='hatched' x='781' y='555' width='38' height='24' rx='2'/><text class='middle quiet' x='800' y='567' dy='.35em'>7%</text></g>
</g>
<g class='row'><title>Cohort of 2025-03-17</title><text class='dark' x='194' y='593' dy='.35em'>2025-03-17</text><text class='end dark' x='330' y='593' dy='.35em'>932</text><g class='cell'><title>2025-03-17, W1: 513 of 932 (55%)</title><rect fill='#2570a9' x='341' y='581' width='38' height='24' rx='2'/><text class='middle light' x='360' y='593' dy='.35em'>55%</text></g>
<g class='cell'><title>2025-03-17, W2: 421 of 932 (45%)</title><rect fill='#4396ba' x='381' y='581' width='38' height='24' rx='2'/><text class='middle dark' x='400' y='593' dy='.35em'>45%</text></g>
<g class='cell'><title>2025-03-17, W3: 370 of 932 (40%)</title><rect fill='#57aac1' x='421' y='581' width='38' height='24' rx='2'/><text class='middle dark' x='440' y='593' dy='.35em'>40%</text></g>
<g class='cell'><title>2025-03-17, W4: 341 of 932 (37%)</title><rect fill='#62b6c4' x='461' y='581' width='38' height='24' rx='2'/><text class='middle dark' x='480' y='593' dy='.35em'>37%</text></g>
<g class='cell'><title>2025-03-17, W5: 133 of 932 (14%)</title><rect fill='#c9e8cf' x='501' y='581' width='38' height='24' rx='2'/><text class='middle dark' x='520' y='593' dy='.35em'>14%</text></g>
<g class='cell'><title>2025-03-17, W6: 226 of 932 (24%)</title><rect fill='#9dd5c7' x='541' y='581' width='38' height='24' rx='2'/><text class='middle dark' x='560' y='593' dy='.35em'>24%</text></g>
<g class='cell'><title>2025-03-17, W7: 222 of 932 (24%)</title><rect fill='#9fd6c7' x='581' y='581' width='38' height='24' rx='2'/><text class='middle dark' x='600' y='593' dy='.35em'>24%</text></g>
<g class='cell'><title>2025-03-17, W8: 205 of 932 (22%)</title><rect fill='#a8dac7' x='621' y='581' width='38' height='24' rx='2'/><text class='middle dark' x='640' y='593' dy='.35em'>22%</text></g>
<g class='cell'><title>2025-03-17, W9: 200 of 932 (21%)</title><rect fill='#abdbc8' x='661' y='581' width='38' height='24' rx='2'/><text class='middle dark' x='680' y='593' dy='.35em'>21%</text></g>
<g class='cell'><title>2025-03-17, W10: 180 of 932 (19%)</title><rect fill='#b5e0c8' x='701' y='581' width='38' height='24' rx='2'/><text class='middle dark' x='720' y='593' dy='.35em'>19%</text></g>
<g class='unfinished'><title>2025-03-17, W11 so far: 98 of 932 (11%)</title><rect class='hatched' x='741' y='581' width='38' height='24' rx='2'/><text class='middle quiet' x='760' y='593' dy='.35em'>11%</text></g>
</g>
<g class='row small'><title>Cohort of 2025-03-24</title><text class='dark' x='194' y='619' dy='.35em'>2025-03-24</text><text class='end dark' x='330' y='619' dy='.35em'>18</text><g class='cell'><title>2025-03-24, W1: 16 of 18 (89%)</title><rect fill='#123674' x='341' y='607' width='38' height='24' rx='2'/><text class='middle light' x='360' y='619' dy='.35em'>89%</text></g>
<g class='cell'><title>2025-03-24, W2: 10 of 18 (56%)</title><rect fill='#246ea7' x='381' y='607' width='38' height='24' rx='2'/><text class='middle light' x='400' y='619' dy='.35em'>56%</text></g>
<g class='cell'><title>2025-03-24, W3: 12 of 18 (67%)</title><rect fill='#164380' x='421' y='607' width='38' height='24' rx='2'/><text class='middle light' x='440' y='619' dy='.35em'>67%</text></g>
<g class='cell'><title>2025-03-24, W4: 5 of 18 (28%)</title><rect fill='#8bcdc7' x='461' y='607' width='38' height='24' rx='2'/><text class='middle dark' x='480' y='619' dy='.35em'>28%</text></g>
<g class='cell'><title>2025-03-24, W5: 9 of 18 (50%)</title><rect fill='#3183b5' x='501' y='607' width='38' height='24' rx='2'/><text class='middle light' x='520' y='619' dy='.35em'>50%</text></g>
<g class='cell'><title>2025-03-24, W6: 10 of 18 (56%)</title><rect fill='#246ea7' x='541' y='607' width='38' height='24' rx='2'/><text class='middle light' x='560' y='619' dy='.35em'>56%</text></g>
<g class='cell'><title>2025-03-24, W7: 11 of 18 (61%)</title><rect fill='#1d5993' x='581' y='607' width='38' height='24' rx='2'/><text class='middle light' x='600' y='619' dy='.35em'>61%</text></g>
<g class='cell'><title>2025-03-24, W8: 11 of 18 (61%)</title><rect fill='#1d5993' x='621' y='607' width='38' height='24' rx='2'/><text class='middle light' x='640' y='619' dy='.35em'>61%</text></g>
<g class='cell'><title>2025-03-24, W9: 11 of 18 (61%)</title><rect fill='#1d5993' x='661' y='607' width='38' height='24' rx='2'/><text class='middle light' x='680' y='619' dy='.35em'>61%</text></g>
<g class='unfinished'><title>2025-03-24, W10 so far: 2 of 18 (11%)</title><rect class='hatched' x='701' y='607' width='38' height='24' rx='2'/><text class='middle quiet' x='720' y='619' dy='.35em'>11%</text></g>
</g>
<g class='row'><title>Cohort of 2025-03-31</title><text class='dark' x='194' y='645' dy='.35em'>2025-03-31</text><text class='end dark' x='330' y='645' dy='.35em'>775</text><g class='cell'><title>2025-03-31, W1: 445 of 775 (57%)</title><rect fill='#2267a1' x='341' y='633' width='38' height='24' rx='2'/><text class='middle light' x='360' y='645' dy='.35em'>57%</text></g>
<g class='cell'><title>2025-03-31, W2: 383 of 775 (49%)</title><rect fill='#3386b6' x='381' y='633' width='38' height='24' rx='2'/><text class='middle light' x='400' y='645' dy='.35em'>49%</text></g>
<g class='cell'><title>2025-03-31, W3: 117 of 775 (15%)</title><rect fill='#c6e7cd' x='421' y='633' width='38' height='24' rx='2'/><text class='middle dark' x='440' y='645' dy='.35em'>15%</text></g>
<g class='cell'><title>2025-03-31, W4: 292 of 775 (38%)</title><rect fill='#5eb2c3' x='461' y='633' width='38' height='24' rx='2'/><text class='middle dark' x='480' y='645' dy='.35em'>38%</text></g>
<g class='cell'><title>2025-03-31, W5: 280 of 775 (36%)</title><rect fill='#64b8c5' x='501' y='633' width='38' height='24' rx='2'/><text class='middle dark' x='520' y='645' dy='.35em'>36%</text></g>
<g class='cell'><title>2025-03-31, W6: 164 of 775 (21%)</title><rect fill='#acdcc8' x='541' y='633' width='38' height='24' rx='2'/><text class='middle dark' x='560' y='645' dy='.35em'>21%</text></g>
<g class='cell'><title>2025-03-31, W7: 163 of 775 (21%)</title><rect fill='#addcc8' x='581' y='633' width='38' height='24' rx='2'/><text class='middle dark' x='600' y='645' dy='.35em'>21%</text></g>
<g class='cell'><title>2025-03-31, W8: 145 of 775 (19%)</title><rect fill='#b8e1c8' x='621' y='633' width='38' height='24' rx='2'/><text class='middle dark' x='640' y='645' dy='.35em'>19%</text></g>
<g class='unfinished'><title>2025-03-31, W9 so far: 92 of 775 (12%)</title><rect class='hatched' x='661' y='633' width='38' height='24' rx='2'/><text class='middle quiet' x='680' y='645' dy='.35em'>12%</text></g>
</g>
<g class='row'><title>Cohort of 2025-04-07</title><text class='dark' x='194' y='671' dy='.35em'>2025-04-07</text><text class='end dark' x='330' y='671' dy='.35em'>787</text><g class='cell'><title>2025-04-07, W1: 450 of 787 (57%)</title><rect fill='#2268a1' x='341' y='659' width='38' height='24' rx='2'/><text class='middle light' x='360' y='671' dy='.35em'>57%</text></g>
<g class='cell'><title>2025-04-07, W2: 154 of 787 (20%)</title><rect fill='#b4dfc8' x='381' y='659' width='38' height='24' rx='2'/><text class='middle dark' x='400' y='671' dy='.35em'>20%</text></g>
<g class='cell'><title>2025-04-07, W3: 322 of 787 (41%)</title><rect fill='#52a6bf' x='421' y='659' width='38' height='24' rx='2'/><text class='middle dark' x='440' y='671' dy='.35em'>41%</text></g>
<g class='cell'><title>2025-04-07, W4: 305 of 787 (39%)</title><rect fill='#5aaec2' x='461' y='659' width='38' height='24' rx='2'/><text class='middle dark' x='480' y='671' dy='.35em'>39%</text></g>
<g class='cell'><title>2025-04-07, W5: 283 of 787 (36%)</title><rect fill='#64b8c5' x='501' y='659' width='38' height='24' rx='2'/><text class='middle dark' x='520' y='671' dy='.35em'>36%</text></g>
<g class='cell'><title>2025-04-07, W6: 201 of 787 (26%)</title><rect fill='#96d2c7' x='541' y='659' width='38' height='24' rx='2'/><text class='middle dark' x='560' y='671' dy='.35em'>26%</text></g>
<g class='cell'><title>2025-04-07, W7: 196 of 787 (25%)</title><rect fill='#9ad3c7' x='581' y='659' width='38' height='24' rx='2'/><text class='middle dark' x='600' y='671' dy='.35em'>25%</text></g>
<g class='unfinished'><title>2025-04-07, W8 so far: 102 of 787 (13%)</title><rect class='hatched' x='621' y='659' width='38' height='24' rx='2'/><text class='middle quiet' x='640' y='671' dy='.35em'>13%</text></g>
</g>
<g class='row'><title>Cohort of 2025-04-14</title><text class='dark' x='194' y='697' dy='.35em'>2025-04-14</text><text class='end dark' x='330' y='697' dy='.35em'>1,006</text><g class='cell'><title>2025-04-14, W1: 246 of 1,006 (24%)</title><rect fill='#9cd4c7' x='341' y='685' width='38' height='24' rx='2'/><text class='middle dark' x='360' y='697' dy='.35em'>24%</text></g>
<g class='cell'><title>2025-04-14, W2: 451 of 1,006 (45%)</title><rect fill='#4497bb' x='381' y='685' width='38' height='24' rx='2'/><text class='middle dark' x='400' y='697' dy='.35em'>45%</text></g>
<g class='cell'><title>2025-04-14, W3: 447 of 1,006 (44%)</title><rect fill='#4698bb' x='421' y='685' width='38' height='24' rx='2'/><text class='middle dark' x='440' y='697' dy='.35em'>44%</text></g>
<g class='cell'><title>2025-04-14, W4: 390 of 1,006 (39%)</title><rect fill='#5aaec2' x='461' y='685' width='38' height='24' rx='2'/><text class='middle dark' x='480' y='697' dy='.35em'>39%</text></g>
<g class='cell'><title>2025-04-14, W5: 358 of 1,006 (36%)</title><rect fill='#66bac5' x='501' y='685' width='38' height='24' rx='2'/><text class='middle dark' x='520' y='697' dy='.35em'>36%</text></g>
<g class='cell'><title>2025-04-14, W6: 237 of 1,006 (24%)</title><rect fill='#a0d6c7' x='541' y='685' width='38' height='24' rx='2'/><text class='middle dark' x='560' y='697' dy='.35em'>24%</text></g>
<g class='unfinished'><title>2025-04-14, W7 so far: 122 of 1,006 (12%)</title><rect class='hatched' x='581' y='685' width='38' height='24' rx='2'/><text class='middle quiet' x='600' y='697' dy='.35em'>12%</text></g>
</g>
<g class='row'><title>Cohort of 2025-04-21</title><text class='dark' x='194' y='723' dy='.35em'>2025-04-21</text><text class='end dark' x='330' y='723' dy='.35em'>894</text><g class='cell'><title>2025-04-21, W1: 522 of 894 (58%)</title><rect fill='#21639d' x='341' y='711' width='38' height='24' rx='2'/><text class='middle light' x='360' y='723' dy='.35em'>58%</text></g>
<g class='cell'><title>2025-04-21, W2: 429 of 894 (48%)</title><rect fill='#398bb7' x='381' y='711' width='38' height='24' rx='2'/><text class='middle light' x='400' y='723' dy='.35em'>48%</text></g>
<g class='cell'><title>2025-04-21, W3: 372 of 894 (42%)</title><rect fill='#50a3be' x='421' y='711' width='38' height='24' rx='2'/><text class='middle dark' x='440' y='723' dy='.35em'>42%</text></g>
<g class='cell'><title>2025-04-21, W4: 336 of 894 (38%)</title><rect fill='#5fb2c3' x='461' y='711' width='38' height='24' rx='2'/><text class='middle dark' x='480' y='723' dy='.35em'>38%</text></g>
<g class='cell'><title>2025-04-21, W5: 316 of 894 (35%)</title><rect fill='#67bbc6' x='501' y='711' width='38' height='24' rx='2'/><text class='middle dark' x='520' y='723' dy='.35em'>35%</text></g>
<g class='unfinished'><title>2025-04-21, W6 so far: 112 of 894 (13%)</title><rect class='hatched' x='541' y='711' width='38' height='24' rx='2'/><text class='middle quiet' x='560' y='723' dy='.35em'>13%</text></g>
</g>
<g class='row'><title>Cohort of 2025-04-28</title><text class='dark' x='194' y='749' dy='.35em'>2025-04-28</text><text class='end dark' x='330' y='749' dy='.35em'>869</text><g class='cell'><title>2025-04-28, W1: 532 of 869 (61%)</title><rect fill='#1d5893' x='341' y='737' width='38' height='24' rx='2'/><text class='middle light' x='360' y='749' dy='.35em'>61%</text></g>
<g class='cell'><title>2025-04-28, W2: 435 of 869 (50%)</title><rect fill='#3183b5' x='381' y='737' width='38' height='24' rx='2'/><text class='middle light' x='400' y='749' dy='.35em'>50%</text></g>
<g class='cell'><title>2025-04-28, W3: 382 of 869 (44%)</title><rect fill='#479abc' x='421' y='737' width='38' height='24' rx='2'/><text class='middle dark' x='440' y='749' dy='.35em'>44%</text></g>
<g class='cell'><title>2025-04-28, W4: 341 of 869 (39%)</title><rect fill='#58acc1' x='461' y='737' width='38' height='24' rx='2'/><text class='middle dark' x='480' y='749' dy='.35em'>39%</text></g>
<g class='unfinished'><title>2025-04-28, W5 so far: 186 of 869 (21%)</title><rect class='hatched' x='501' y='737' width='38' height='24' rx='2'/><text class='middle quiet' x='520' y='749' dy='.35em'>21%</text></g>
</g>
<g class='row'><title>Cohort of 2025-05-05</title><text class='dark' x='194' y='775' dy='.35em'>2025-05-05</text><text class='end dark' x='330' y='775' dy='.35em'>1,016</text><g class='cell'><title>2025-05-05, W1: 576 of 1,016 (57%)</title><rect fill='#236aa3' x='341' y='763' width='38' height='24' rx='2'/><text class='middle light' x='360' y='775' dy='.35em'>57%</text></g>
<g class='cell'><title>2025-05-05, W2: 480 of 1,016 (47%)</title><rect fill='#3b8eb8' x='381' y='763' width='38' height='24' rx='2'/><text class='middle light' x='400' y='775' dy='.35em'>47%</text></g>
<g class='cell'><title>2025-05-05, W3: 420 of 1,016 (41%)</title><rect fill='#51a4bf' x='421' y='763' width='38' height='24' rx='2'/><text class='middle dark' x='440' y='775' dy='.35em'>41%</text></g>
<g class='unfinished'><title>2025-05-05, W4 so far: 196 of 1,016 (19%)</title><rect class='hatched' x='461' y='763' width='38' height='24' rx='2'/><text class='middle quiet' x='480' y='775' dy='.35em'>19%</text></g>
</g>
<g class='row'><title>Cohort of 2025-05-12</title><text class='dark' x='194' y='801' dy='.35em'>2025-05-12</text><text class='end dark' x='330' y='801' dy='.35em'>834</text><g class='cell'><title>2025-05-12, W1: 507 of 834 (61%)</title><rect fill='#1e5a95' x='341' y='789' width='38' height='24' rx='2'/><text class='middle light' x='360' y='801' dy='.35em'>61%</text></g>
<g class='cell'><title>2025-05-12, W2: 394 of 834 (47%)</title><rect fill='#3b8eb8' x='381' y='789' width='38' height='24' rx='2'/><text class='middle light' x='400' y='801' dy='.35em'>47%</text></g>
<g class='unfinished'><title>2025-05-12, W3 so far: 185 of 834 (22%)</title><rect class='hatched' x='421' y='789' width='38' height='24' rx='2'/><text class='middle quiet' x='440' y='801' dy='.35em'>22%</text></g>
</g>
<g class='row'><title>Cohort of 2025-05-19</title><text class='dark' x='194' y='827' dy='.35em'>2025-05-19</text><text class='end dark' x='330' y='827' dy='.35em'>997</text><g class='cell'><title>2025-05-19, W1: 625 of 997 (63%)</title><rect fill='#1b528e' x='341' y='815' width='38' height='24' rx='2'/><text class='middle light' x='360' y='827' dy='.35em'>63%</text></g>
<g class='unfinished'><title>2025-05-19, W2 so far: 277 of 997 (28%)</title><rect class='hatched' x='381' y='815' width='38' height='24' rx='2'/><text class='middle quiet' x='400' y='827' dy='.35em'>28%</text></g>
</g>
<g class='row'><title>Cohort of 2025-05-26</title><text class='dark' x='194' y='853' dy='.35em'>2025-05-26</text><text class='end dark' x='330' y='853' dy='.35em'>905</text><g class='unfinished'><title>2025-05-26, W1 so far: 315 of 905 (35%)</title><rect class='hatched' x='341' y='841' width='38' height='24' rx='2'/><text class='middle quiet' x='360' y='853' dy='.35em'>35%</text></g>
</g>
<g class='row'><title>Cohort of 2025-06-02</title><rect class='hatched' x='269' y='867' width='66' height='24' rx='2'/><text class='dark' x='194' y='879' dy='.35em'>2025-06-02</text><text class='end dark' x='330' y='879' dy='.35em'>880</text></g>
<g class='age low'><title>Drop at W6</title><rect class='halo' x='540' y='320' width='40' height='390' rx='2'/><rect class='outline' x='540' y='320' width='40' height='390' rx='2'/></g>
<g class='cohort low'><title>Weak cohort of 2025-02-17</title><rect class='halo' x='188' y='476' width='712' height='26' rx='2'/><rect class='outline' x='188' y='476' width='712' height='26' rx='2'/></g>
<g class='week low'><title>Bad week of 2025-04-21</title><rect class='halo' x='900' y='320' width='40' height='26' rx='2'/><rect class='halo' x='860' y='346' width='40' height='26' rx='2'/><rect class='halo' x='820' y='372' width='40' height='26' rx='2'/><rect class='halo' x='780' y='398' width='40' height='26' rx='2'/><rect class='halo' x='740' y='424' width='40' height='26' rx='2'/><rect class='halo' x='700' y='450' width='40' height='26' rx='2'/><rect class='halo' x='660' y='476' width='40' height='26' rx='2'/><rect class='halo' x='620' y='502' width='40' height='26' rx='2'/><rect class='halo' x='580' y='528' width='40' height='26' rx='2'/><rect class='halo' x='540' y='554' width='40' height='26' rx='2'/><rect class='halo' x='500' y='580' width='40' height='26' rx='2'/><rect class='halo' x='460' y='606' width='40' height='26' rx='2'/><rect class='halo' x='420' y='632' width='40' height='26' rx='2'/><rect class='halo' x='380' y='658' width='40' height='26' rx='2'/><rect class='halo' x='340' y='684' width='40' height='26' rx='2'/><rect class='outline' x='900' y='320' width='40' height='26' rx='2'/><rect class='outline' x='860' y='346' width='40' height='26' rx='2'/><rect class='outline' x='820' y='372' width='40' height='26' rx='2'/><rect class='outline' x='780' y='398' width='40' height='26' rx='2'/><rect class='outline' x='740' y='424' width='40' height='26' rx='2'/><rect class='outline' x='700' y='450' width='40' height='26' rx='2'/><rect class='outline' x='660' y='476' width='40' height='26' rx='2'/><rect class='outline' x='620' y='502' width='40' height='26' rx='2'/><rect class='outline' x='580' y='528' width='40' height='26' rx='2'/><rect class='outline' x='540' y='554' width='40' height='26' rx='2'/><rect class='outline' x='500' y='580' width='40' height='26' rx='2'/><rect class='outline' x='460' y='606' width='40' height='26' rx='2'/><rect class='outline' x='420' y='632' width='40' height='26' rx='2'/><rect class='outline' x='380' y='658' width='40' height='26' rx='2'/><rect class='outline' x='340' y='684' width='40' height='26' rx='2'/></g>
<text class='strong' x='32' y='128' dy='.35em'>Average share active, by age</text><polyline class='zero' points='340,258 1180,258'/>
<text class='quiet end' x='330' y='258' dy='.35em'>0%</text><polyline class='rule' points='340,193 1180,193'/>
<text class='quiet end' x='330' y='193' dy='.35em'>30%</text><polyline class='rule' points='340,128 1180,128'/>
<text class='quiet end' x='330' y='128' dy='.35em'>60%</text><polyline class='curve everyone' points='32,152 54,152'/>
<text class='dark' x='62' y='152' dy='.35em'>Everyone, in all finished weeks</text><polyline class='curve everyone' points='360,148 400,169 440,180 480,185 520,193 560,215 600,216 640,220 680,221 720,222 760,224 800,225 840,227 880,228 920,228 960,225 1000,225 1040,228 1080,228 1120,226'/>
<circle class='everyone' cx='360' cy='148' r='3'/><circle class='everyone' cx='400' cy='169' r='3'/><circle class='everyone' cx='440' cy='180' r='3'/><circle class='everyone' cx='480' cy='185' r='3'/><circle class='everyone' cx='520' cy='193' r='3'/><circle class='everyone' cx='560' cy='215' r='3'/><circle class='everyone' cx='600' cy='216' r='3'/><circle class='everyone' cx='640' cy='220' r='3'/><circle class='everyone' cx='680' cy='221' r='3'/><circle class='everyone' cx='720' cy='222' r='3'/><circle class='everyone' cx='760' cy='224' r='3'/><circle class='everyone' cx='800' cy='225' r='3'/><circle class='everyone' cx='840' cy='227' r='3'/><circle class='everyone' cx='880' cy='228' r='3'/><circle class='everyone' cx='920' cy='228' r='3'/><circle class='everyone' cx='960' cy='225' r='3'/><circle class='everyone' cx='1000' cy='225' r='3'/><circle class='everyone' cx='1040' cy='228' r='3'/><circle class='everyone' cx='1080' cy='228' r='3'/><circle class='everyone' cx='1120' cy='226' r='3'/><polyline class='curve older' points='32,172 54,172'/>
<text class='dark' x='62' y='172' dy='.35em'>Cohorts before 2025-03-17 *</text><polyline class='curve older' points='360,148 400,168 440,178 480,185 520,190 560,212 600,214 640,216 680,217 720,217 760,220 800,221 840,221 880,223 920,226 960,226 1000,226 1040,228 1080,228 1120,226'/>
<circle class='older' cx='360' cy='148' r='3'/><circle class='older' cx='400' cy='168' r='3'/><circle class='older' cx='440' cy='178' r='3'/><circle class='older' cx='480' cy='185' r='3'/><circle class='older' cx='520' cy='190' r='3'/><circle class='older' cx='560' cy='212' r='3'/><circle class='older' cx='600' cy='214' r='3'/><circle class='older' cx='640' cy='216' r='3'/><circle class='older' cx='680' cy='217' r='3'/><circle class='older' cx='720' cy='217' r='3'/><circle class='older' cx='760' cy='220' r='3'/><circle class='older' cx='800' cy='221' r='3'/><circle class='older' cx='840' cy='221' r='3'/><circle class='older' cx='880' cy='223' r='3'/><circle class='older' cx='920' cy='226' r='3'/><circle class='older' cx='960' cy='226' r='3'/><circle class='older' cx='1000' cy='226' r='3'/><circle class='older' cx='1040' cy='228' r='3'/><circle class='older' cx='1080' cy='228' r='3'/><circle class='older' cx='1120' cy='226' r='3'/><polyline class='curve newer' points='32,192 54,192'/>
<text class='dark' x='62' y='192' dy='.35em'>Cohorts since 2025-03-17 *</text><polyline class='curve newer' points='360,132 400,157 440,170 480,177 520,183 560,208 600,209 640,214 680,212 720,217'/>
<circle class='newer' cx='360' cy='132' r='3'/><circle class='newer' cx='400' cy='157' r='3'/><circle class='newer' cx='440' cy='170' r='3'/><circle class='newer' cx='480' cy='177' r='3'/><circle class='newer' cx='520' cy='183' r='3'/><circle class='newer' cx='560' cy='208' r='3'/><circle class='newer' cx='600' cy='209' r='3'/><circle class='newer' cx='640' cy='214' r='3'/><circle class='newer' cx='680' cy='212' r='3'/><circle class='newer' cx='720' cy='217' r='3'/><text class='quiet' x='32' y='214' dy='.35em'>* without small cohorts or passing changes,</text><text class='quiet' x='32' y='228' dy='.35em'>and with unusual weeks evened out</text><text class='strong' x='32' y='268' dy='.35em'>Cohort effect</text><text class='quiet' x='32' y='283' dy='.35em'>against the median cohort</text><polyline class='rule' points='44,316 44,892'/>
<text class='quiet middle' x='44' y='306' dy='.35em'>−50%</text><polyline class='zero' points='127,316 127,892'/>
<polyline class='rule' points='168,316 168,892'/>
<text class='quiet middle' x='168' y='306' dy='.35em'>+25%</text><polyline class='curve effect' points='112,333 108,359 119,385 123,411 120,437 126,463 50,489 127,515 119,541 118,567 133,593 132,645 139,671 137,697 136,723 144,749 135,775 141,801 151,827'/>
<circle class='effect' cx='112' cy='333' r='2'/><circle class='effect' cx='108' cy='359' r='2'/><circle class='effect' cx='119' cy='385' r='2'/><circle class='effect' cx='123' cy='411' r='2'/><circle class='effect' cx='120' cy='437' r='2'/><circle class='effect' cx='126' cy='463' r='2'/><circle class='cohort' cx='50' cy='489' r='5'/><circle class='effect' cx='127' cy='515' r='2'/><circle class='effect' cx='119' cy='541' r='2'/><circle class='effect' cx='118' cy='567' r='2'/><circle class='effect' cx='133' cy='593' r='2'/><circle class='effect' cx='132' cy='645' r='2'/><circle class='effect' cx='139' cy='671' r='2'/><circle class='effect' cx='137' cy='697' r='2'/><circle class='effect' cx='136' cy='723' r='2'/><circle class='effect' cx='144' cy='749' r='2'/><circle class='effect' cx='135' cy='775' r='2'/><circle class='effect' cx='141' cy='801' r='2'/><circle class='effect' cx='151' cy='827' r='2'/><text class='strong' x='32' y='928' dy='.35em'>Calendar week effect</text><text class='quiet' x='32' y='943' dy='.35em'>against an ordinary week, across cohorts</text><polyline class='rule' points='340,1008 1180,1008'/>
<text class='quiet end' x='330' y='1008' dy='.35em'>−75%</text><polyline class='zero' points='340,948 1180,948'/>
<text class='quiet end' x='330' y='948' dy='.35em'></text><polyline class='rule' points='340,928 1180,928'/>
<text class='quiet end' x='330' y='928' dy='.35em'>+25%</text><text class='quiet middle' x='360' y='1024' dy='.35em'>2025-01-13</text><text class='quiet middle' x='440' y='1024' dy='.35em'>2025-01-27</text><text class='quiet middle' x='520' y='1024' dy='.35em'>2025-02-10</text><text class='quiet middle' x='600' y='1024' dy='.35em'>2025-02-24</text><text class='quiet middle' x='680' y='1024' dy='.35em'>2025-03-10</text><text class='quiet middle' x='760' y='1024' dy='.35em'>2025-03-24</text><text class='quiet middle' x='840' y='1024' dy='.35em'>2025-04-07</text><text class='quiet middle' x='920' y='1024' dy='.35em'>2025-04-21</text><text class='quiet middle' x='1000' y='1024' dy='.35em'>2025-05-05</text><text class='quiet middle' x='1080' y='1024' dy='.35em'>2025-05-19</text><polyline class='curve effect' points='360,950 400,945 440,950 480,949 520,947 560,947 600,947 640,949 680,947 720,947 760,949 800,948 840,947 880,948 920,995 960,947 1000,944 1040,947 1080,946 1120,947'/>
<circle class='effect' cx='360' cy='950' r='2'/><circle class='effect' cx='400' cy='945' r='2'/><circle class='effect' cx='440' cy='950' r='2'/><circle class='effect' cx='480' cy='949' r='2'/><circle class='effect' cx='520' cy='947' r='2'/><circle class='effect' cx='560' cy='947' r='2'/><circle class='effect' cx='600' cy='947' r='2'/><circle class='effect' cx='640' cy='949' r='2'/><circle class='effect' cx='680' cy='947' r='2'/><circle class='effect' cx='720' cy='947' r='2'/><circle class='effect' cx='760' cy='949' r='2'/><circle class='effect' cx='800' cy='948' r='2'/><circle class='effect' cx='840' cy='947' r='2'/><circle class='effect' cx='880' cy='948' r='2'/><circle class='week' cx='920' cy='995' r='5'/><circle class='effect' cx='960' cy='947' r='2'/><circle class='effect' cx='1000' cy='944' r='2'/><circle class='effect' cx='1040' cy='947' r='2'/><circle class='effect' cx='1080' cy='946' r='2'/><circle class='effect' cx='1120' cy='947' r='2'/><g class='cohort low'><title>Weak cohort outline</title><rect class='halo' x='850' y='698' width='27' height='9' rx='2'/><rect class='outline' x='850' y='698' width='27' height='9' rx='2'/></g>
<text class='strong' x='890' y='695' dy='.35em'>Weak cohort of 2025-02-17</text><text class='quiet' x='890' y='710' dy='.35em'>44% below the cohorts around it, at the same ages</text><g class='week low'><title>Bad week outline</title><rect class='halo' x='850' y='747' width='9' height='9' rx='2'/><rect class='halo' x='859' y='738' width='9' height='9' rx='2'/><rect class='halo' x='868' y='729' width='9' height='9' rx='2'/><rect class='outline' x='850' y='747' width='9' height='9' rx='2'/><rect class='outline' x='859' y='738' width='9' height='9' rx='2'/><rect class='outline' x='868' y='729' width='9' height='9' rx='2'/></g>
<text class='strong' x='890' y='735' dy='.35em'>Bad week of 2025-04-21</text><text class='quiet' x='890' y='750' dy='.35em'>59% below an ordinary week, across cohorts</text><g class='age low'><title>Drop outline</title><rect class='halo' x='859' y='769' width='9' height='27' rx='2'/><rect class='outline' x='859' y='769' width='9' height='27' rx='2'/></g>
<text class='strong' x='890' y='775' dy='.35em'>Drop at W6</text><text class='quiet' x='890' y='790' dy='.35em'>28% below the curve around it, across cohorts</text><rect fill='#f7faf0' x='850' y='822' width='9' height='14' rx='2'/><rect fill='#ecf6e8' x='856' y='822' width='9' height='14' rx='2'/><rect fill='#e0f1e0' x='862' y='822' width='9' height='14' rx='2'/><rect fill='#d5edd8' x='868' y='822' width='9' height='14' rx='2'/><rect fill='#c9e8d0' x='874' y='822' width='9' height='14' rx='2'/><rect fill='#bee4c8' x='880' y='822' width='9' height='14' rx='2'/><rect fill='#addcc8' x='886' y='822' width='9' height='14' rx='2'/><rect fill='#9cd4c7' x='892' y='822' width='9' height='14' rx='2'/><rect fill='#8accc7' x='898' y='822' width='9' height='14' rx='2'/><rect fill='#79c4c6' x='904' y='822' width='9' height='14' rx='2'/><rect fill='#68bcc6' x='910' y='822' width='9' height='14' rx='2'/><rect fill='#5bafc2' x='916' y='822' width='9' height='14' rx='2'/><rect fill='#4ea2be' x='922' y='822' width='9' height='14' rx='2'/><rect fill='#4294ba' x='928' y='822' width='9' height='14' rx='2'/><rect fill='#3587b6' x='934' y='822' width='9' height='14' rx='2'/><rect fill='#287ab2' x='940' y='822' width='9' height='14' rx='2'/><rect fill='#246ca6' x='946' y='822' width='9' height='14' rx='2'/><rect fill='#1f5f99' x='952' y='822' width='9' height='14' rx='2'/><rect fill='#1b518d' x='958' y='822' width='9' height='14' rx='2'/><rect fill='#164480' x='964' y='822' width='9' height='14' rx='2'/><rect fill='#123674' x='970' y='822' width='9' height='14' rx='2'/><text class='quiet' x='990' y='829' dy='.35em'>0% to 70% of the cohort active</text><rect class='hatched' x='850' y='846' width='27' height='16' rx='2'/><text class='quiet' x='890' y='854' dy='.35em'>Unfinished week, left out of every average</text><g class='small'><title>Faded: fewer than 30 users, so not judged</title><rect fill='#3587b6' x='850' y='870' width='27' height='16' rx='2'/><text class='quiet' x='890' y='878' dy='.35em'>Faded: fewer than 30 users, so not judged</text></g>
</svg>
