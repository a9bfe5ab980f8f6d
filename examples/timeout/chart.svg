<svg xmlns="http://www.w3.org/2000/svg" width="1384" height="936" viewBox="0 0 1384 936">
<title>Payment PAY-7431</title>
<style>
  text { font: 12px "DejaVu Sans Mono", Menlo, Consolas, monospace; fill: #1f2933 }
  .heading { font: bold 20px "Helvetica Neue", Arial, sans-serif }
  .machine { font-weight: bold; text-anchor: middle; fill: #fff }
  .quiet, text.plain, text.unknown, tspan.plain, tspan.unknown { fill: #66727f }
  text.doubt, tspan.doubt { fill: #a85a00 }
  text.loss, tspan.loss { fill: #c52222 }
  tspan.doubt, tspan.loss { font-weight: bold }
  .remark { font-style: italic }
  .tag { font-size: 11px }
  .halo { stroke: #fff; stroke-width: 3px; stroke-linejoin: round }
  .rule { stroke: #b9c2cc; stroke-dasharray: 1 4 }
  .lane { stroke: #8793a0; stroke-width: 2 }
  .absent { stroke-dasharray: 3 6 }
  .arrow { stroke-width: 1.6; fill: none }
  .selected { fill: none; stroke: #1766d1; stroke-width: 2 }
  .over, .shade, .initial { pointer-events: none }
  .row { pointer-events: all; cursor: pointer; outline: none }
  .row:hover { fill: #1766d1; fill-opacity: 0.06 }
  .row:focus + .shade { display: inline }
  .rows:focus-within .initial { display: none }
</style>
<rect width="1384" height="936" fill="#fff"/>
<text class="heading" x="28" y="42">Payment PAY-7431</text>
<text class='quiet' x='28' y='64'>Ordered by cause, not by clock. Only a chain of lines and arrows puts one event before another.</text>
<g class="arrow sure" stroke="#27496d"><line x1="28" y1="84" x2="64" y2="90" stroke-dasharray="none"/><path d="M-9 -4 L0 0 L-9 4 Z" fill="#27496d" transform="translate(64 90) rotate(9.5) translate(0)"/></g>
<text x='74' y='92'>delivered</text>
<g class="arrow ambiguous" stroke="#c46f00"><line x1="163" y1="84" x2="199" y2="90" stroke-dasharray="6 4"/><path d="M-9 -4 L0 0 L-9 4 Z" fill="#c46f00" transform="translate(199 90) rotate(9.5) translate(0)"/></g>
<text x='209' y='92'>one possible pairing</text>
<g class="arrow lost" stroke="#c52222"><line x1="379" y1="84" x2="415" y2="90" stroke-dasharray="none"/><path d="M-4 -4 L4 4 M-4 4 L4 -4" fill="#c52222" transform="translate(415 90) rotate(9.5) translate(0)"/></g>
<text x='425' y='92'>lost</text>
<g class="arrow unknown" stroke="#66727f"><line x1="477" y1="84" x2="513" y2="90" stroke-dasharray="2 3"/><path d="M-8 -4 L0 0 L-8 4 L0 0" fill="#66727f" transform="translate(513 90) rotate(9.5) translate(0)"/></g>
<text x='523' y='92'>other end unknown</text>
<text class='quiet' x='28' y='118'>Select an event to shade what</text>
<rect x="249" y="104" width="194" height="20" rx="3" fill="#cfe2fa"/>
<text x="257" y="118">must have come before it</text>
<rect x="451" y="104" width="179" height="20" rx="3" fill="#fdeec6"/>
<text x="459" y="118">may have influenced it</text>
<defs><path id='bands-0' d='M558 181H1356v30H558ZM558 211H1356v30H558ZM558 241H1356v30H558ZM558 271H1356v30H558ZM558 571H1356v30H558ZM558 601H1356v30H558ZM558 691H1356v30H558ZM558 721H1356v30H558Z'/><path id='bands-1' d='M558 301H1356v30H558ZM558 331H1356v30H558ZM558 361H1356v30H558ZM558 391H1356v30H558ZM558 511H1356v30H558ZM558 541H1356v30H558ZM558 631H1356v30H558ZM558 661H1356v30H558Z'/><path id='bands-2' d='M558 421H1356v30H558ZM558 451H1356v30H558ZM558 481H1356v30H558ZM558 751H1356v30H558Z'/></defs>
<g class="rows"><g class="initial"><g class='possible' fill='#fdeec6'><polygon points='78,166 78,301 138,301 258,421 318,421 438,481 498,481 498,166'/><svg width='1356' height='301'><use href='#bands-0'/></svg><svg width='1356' height='421'><use href='#bands-1'/></svg><svg width='1356' height='481'><use href='#bands-2'/></svg></g><g class='certain' fill='#cfe2fa'><polygon points='78,166 78,241 138,241 258,421 318,421 438,481 498,481 498,166'/><svg width='1356' height='241'><use href='#bands-0'/></svg><svg width='1356' height='421'><use href='#bands-1'/></svg><svg width='1356' height='481'><use href='#bands-2'/></svg></g><rect class="selected" x="558" y="451" width="798" height="30"/><circle class="selected" cx="468" cy="466" r="12"/></g>
<rect class="row" x="28" y="181" width="1328" height="30" fill="none" tabindex="0"><title>sending-bank:1
2027-01-08T09:14:02.104Z
customer confirms EUR 250.00</title></rect>
<g class="shade" display="none"><g class='certain' fill='#cfe2fa'><polygon points='78,166 78,211 138,211 258,166 318,166 438,166 498,166 498,166'/><svg width='1356' height='211'><use href='#bands-0'/></svg></g><rect class="selected" x="558" y="181" width="798" height="30"/><circle class="selected" cx="108" cy="196" r="12"/></g>
<rect class="row" x="28" y="211" width="1328" height="30" fill="none" tabindex="0"><title>sending-bank:2
2027-01-08T09:14:02.120Z
send transfer to switch</title></rect>
<g class="shade" display="none"><g class='certain' fill='#cfe2fa'><polygon points='78,166 78,241 138,241 258,166 318,166 438,166 498,166 498,166'/><svg width='1356' height='241'><use href='#bands-0'/></svg></g><rect class="selected" x="558" y="211" width="798" height="30"/><circle class="selected" cx="108" cy="226" r="12"/></g>
<rect class="row" x="28" y="241" width="1328" height="30" fill="none" tabindex="0"><title>sending-bank:3
2027-01-08T09:14:07.121Z
no answer after 5 s</title></rect>
<g class="shade" display="none"><g class='certain' fill='#cfe2fa'><polygon points='78,166 78,271 138,271 258,166 318,166 438,166 498,166 498,166'/><svg width='1356' height='271'><use href='#bands-0'/></svg></g><rect class="selected" x="558" y="241" width="798" height="30"/><circle class="selected" cx="108" cy="256" r="12"/></g>
<rect class="row" x="28" y="271" width="1328" height="30" fill="none" tabindex="0"><title>sending-bank:4
2027-01-08T09:14:07.125Z
retry transfer to switch, attempt 2</title></rect>
<g class="shade" display="none"><g class='certain' fill='#cfe2fa'><polygon points='78,166 78,301 138,301 258,166 318,166 438,166 498,166 498,166'/><svg width='1356' height='301'><use href='#bands-0'/></svg></g><rect class="selected" x="558" y="271" width="798" height="30"/><circle class="selected" cx="108" cy="286" r="12"/></g>
<rect class="row" x="28" y="301" width="1328" height="30" fill="none" tabindex="0"><title>switch:1
2027-01-08T09:14:00.870Z
receive transfer from sending-bank</title></rect>
<g class="shade" display="none"><g class='possible' fill='#fdeec6'><polygon points='78,166 78,301 138,301 258,331 318,331 438,166 498,166 498,166'/><svg width='1356' height='301'><use href='#bands-0'/></svg><svg width='1356' height='331'><use href='#bands-1'/></svg></g><g class='certain' fill='#cfe2fa'><polygon points='78,166 78,241 138,241 258,331 318,331 438,166 498,166 498,166'/><svg width='1356' height='241'><use href='#bands-0'/></svg><svg width='1356' height='331'><use href='#bands-1'/></svg></g><rect class="selected" x="558" y="301" width="798" height="30"/><circle class="selected" cx="288" cy="316" r="12"/></g>
<rect class="row" x="28" y="331" width="1328" height="30" fill="none" tabindex="0"><title>switch:2
2027-01-08T09:14:00.882Z
funds reserved</title></rect>
<g class="shade" display="none"><g class='possible' fill='#fdeec6'><polygon points='78,166 78,301 138,301 258,361 318,361 438,166 498,166 498,166'/><svg width='1356' height='301'><use href='#bands-0'/></svg><svg width='1356' height='361'><use href='#bands-1'/></svg></g><g class='certain' fill='#cfe2fa'><polygon points='78,166 78,241 138,241 258,361 318,361 438,166 498,166 498,166'/><svg width='1356' height='241'><use href='#bands-0'/></svg><svg width='1356' height='361'><use href='#bands-1'/></svg></g><rect class="selected" x="558" y="331" width="798" height="30"/><circle class="selected" cx="288" cy="346" r="12"/></g>
<rect class="row" x="28" y="361" width="1328" height="30" fill="none" tabindex="0"><title>switch:3
2027-01-08T09:14:00.890Z
send credit to receiving-bank</title></rect>
<g class="shade" display="none"><g class='possible' fill='#fdeec6'><polygon points='78,166 78,301 138,301 258,391 318,391 438,166 498,166 498,166'/><svg width='1356' height='301'><use href='#bands-0'/></svg><svg width='1356' height='391'><use href='#bands-1'/></svg></g><g class='certain' fill='#cfe2fa'><polygon points='78,166 78,241 138,241 258,391 318,391 438,166 498,166 498,166'/><svg width='1356' height='241'><use href='#bands-0'/></svg><svg width='1356' height='391'><use href='#bands-1'/></svg></g><rect class="selected" x="558" y="361" width="798" height="30"/><circle class="selected" cx="288" cy="376" r="12"/></g>
<rect class="row" x="28" y="391" width="1328" height="30" fill="none" tabindex="0"><title>switch:4
2027-01-08T09:14:02.892Z
retry credit to receiving-bank, attempt 2</title></rect>
<g class="shade" display="none"><g class='possible' fill='#fdeec6'><polygon points='78,166 78,301 138,301 258,421 318,421 438,166 498,166 498,166'/><svg width='1356' height='301'><use href='#bands-0'/></svg><svg width='1356' height='421'><use href='#bands-1'/></svg></g><g class='certain' fill='#cfe2fa'><polygon points='78,166 78,241 138,241 258,421 318,421 438,166 498,166 498,166'/><svg width='1356' height='241'><use href='#bands-0'/></svg><svg width='1356' height='421'><use href='#bands-1'/></svg></g><rect class="selected" x="558" y="391" width="798" height="30"/><circle class="selected" cx="288" cy="406" r="12"/></g>
<rect class="row" x="28" y="421" width="1328" height="30" fill="none" tabindex="0"><title>receiving-bank:1
2027-01-08T09:14:11.530Z
receive credit from switch</title></rect>
<g class="shade" display="none"><g class='possible' fill='#fdeec6'><polygon points='78,166 78,301 138,301 258,421 318,421 438,451 498,451 498,166'/><svg width='1356' height='301'><use href='#bands-0'/></svg><svg width='1356' height='421'><use href='#bands-1'/></svg><svg width='1356' height='451'><use href='#bands-2'/></svg></g><g class='certain' fill='#cfe2fa'><polygon points='78,166 78,241 138,241 258,421 318,421 438,451 498,451 498,166'/><svg width='1356' height='241'><use href='#bands-0'/></svg><svg width='1356' height='421'><use href='#bands-1'/></svg><svg width='1356' height='451'><use href='#bands-2'/></svg></g><rect class="selected" x="558" y="421" width="798" height="30"/><circle class="selected" cx="468" cy="436" r="12"/></g>
<rect class="row" x="28" y="451" width="1328" height="30" fill="none" tabindex="0"><title>receiving-bank:2
2027-01-08T09:14:11.702Z
account credited</title></rect>
<g class="shade" display="none"><g class='possible' fill='#fdeec6'><polygon points='78,166 78,301 138,301 258,421 318,421 438,481 498,481 498,166'/><svg width='1356' height='301'><use href='#bands-0'/></svg><svg width='1356' height='421'><use href='#bands-1'/></svg><svg width='1356' height='481'><use href='#bands-2'/></svg></g><g class='certain' fill='#cfe2fa'><polygon points='78,166 78,241 138,241 258,421 318,421 438,481 498,481 498,166'/><svg width='1356' height='241'><use href='#bands-0'/></svg><svg width='1356' height='421'><use href='#bands-1'/></svg><svg width='1356' height='481'><use href='#bands-2'/></svg></g><rect class="selected" x="558" y="451" width="798" height="30"/><circle class="selected" cx="468" cy="466" r="12"/></g>
<rect class="row" x="28" y="481" width="1328" height="30" fill="none" tabindex="0"><title>receiving-bank:3
2027-01-08T09:14:11.710Z
send accepted to switch</title></rect>
<g class="shade" display="none"><g class='possible' fill='#fdeec6'><polygon points='78,166 78,301 138,301 258,421 318,421 438,511 498,511 498,166'/><svg width='1356' height='301'><use href='#bands-0'/></svg><svg width='1356' height='421'><use href='#bands-1'/></svg><svg width='1356' height='511'><use href='#bands-2'/></svg></g><g class='certain' fill='#cfe2fa'><polygon points='78,166 78,241 138,241 258,421 318,421 438,511 498,511 498,166'/><svg width='1356' height='241'><use href='#bands-0'/></svg><svg width='1356' height='421'><use href='#bands-1'/></svg><svg width='1356' height='511'><use href='#bands-2'/></svg></g><rect class="selected" x="558" y="481" width="798" height="30"/><circle class="selected" cx="468" cy="496" r="12"/></g>
<rect class="row" x="28" y="511" width="1328" height="30" fill="none" tabindex="0"><title>switch:5
2027-01-08T09:14:03.240Z
receive accepted from receiving-bank</title></rect>
<g class="shade" display="none"><g class='possible' fill='#fdeec6'><polygon points='78,166 78,301 138,301 258,541 318,541 438,511 498,511 498,166'/><svg width='1356' height='301'><use href='#bands-0'/></svg><svg width='1356' height='541'><use href='#bands-1'/></svg><svg width='1356' height='511'><use href='#bands-2'/></svg></g><g class='certain' fill='#cfe2fa'><polygon points='78,166 78,241 138,241 258,541 318,541 438,511 498,511 498,166'/><svg width='1356' height='241'><use href='#bands-0'/></svg><svg width='1356' height='541'><use href='#bands-1'/></svg><svg width='1356' height='511'><use href='#bands-2'/></svg></g><rect class="selected" x="558" y="511" width="798" height="30"/><circle class="selected" cx="288" cy="526" r="12"/></g>
<rect class="row" x="28" y="541" width="1328" height="30" fill="none" tabindex="0"><title>switch:6
2027-01-08T09:14:03.251Z
send settled to sending-bank</title></rect>
<g class="shade" display="none"><g class='possible' fill='#fdeec6'><polygon points='78,166 78,301 138,301 258,571 318,571 438,511 498,511 498,166'/><svg width='1356' height='301'><use href='#bands-0'/></svg><svg width='1356' height='571'><use href='#bands-1'/></svg><svg width='1356' height='511'><use href='#bands-2'/></svg></g><g class='certain' fill='#cfe2fa'><polygon points='78,166 78,241 138,241 258,571 318,571 438,511 498,511 498,166'/><svg width='1356' height='241'><use href='#bands-0'/></svg><svg width='1356' height='571'><use href='#bands-1'/></svg><svg width='1356' height='511'><use href='#bands-2'/></svg></g><rect class="selected" x="558" y="541" width="798" height="30"/><circle class="selected" cx="288" cy="556" r="12"/></g>
<rect class="row" x="28" y="571" width="1328" height="30" fill="none" tabindex="0"><title>sending-bank:5
2027-01-08T09:14:12.127Z
timed out, customer sees an error</title></rect>
<g class="shade" display="none"><g class='certain' fill='#cfe2fa'><polygon points='78,166 78,601 138,601 258,166 318,166 438,166 498,166 498,166'/><svg width='1356' height='601'><use href='#bands-0'/></svg></g><rect class="selected" x="558" y="571" width="798" height="30"/><circle class="selected" cx="108" cy="586" r="12"/></g>
<rect class="row" x="28" y="601" width="1328" height="30" fill="none" tabindex="0"><title>sending-bank:6
2027-01-08T09:14:12.140Z
send status-query to switch</title></rect>
<g class="shade" display="none"><g class='certain' fill='#cfe2fa'><polygon points='78,166 78,631 138,631 258,166 318,166 438,166 498,166 498,166'/><svg width='1356' height='631'><use href='#bands-0'/></svg></g><rect class="selected" x="558" y="601" width="798" height="30"/><circle class="selected" cx="108" cy="616" r="12"/></g>
<rect class="row" x="28" y="631" width="1328" height="30" fill="none" tabindex="0"><title>switch:7
2027-01-08T09:14:05.812Z
receive status-query from sending-bank</title></rect>
<g class="shade" display="none"><g class='certain' fill='#cfe2fa'><polygon points='78,166 78,631 138,631 258,661 318,661 438,511 498,511 498,166'/><svg width='1356' height='631'><use href='#bands-0'/></svg><svg width='1356' height='661'><use href='#bands-1'/></svg><svg width='1356' height='511'><use href='#bands-2'/></svg></g><rect class="selected" x="558" y="631" width="798" height="30"/><circle class="selected" cx="288" cy="646" r="12"/></g>
<rect class="row" x="28" y="661" width="1328" height="30" fill="none" tabindex="0"><title>switch:8
2027-01-08T09:14:05.820Z
retry settled to sending-bank, attempt 2</title></rect>
<g class="shade" display="none"><g class='certain' fill='#cfe2fa'><polygon points='78,166 78,631 138,631 258,691 318,691 438,511 498,511 498,166'/><svg width='1356' height='631'><use href='#bands-0'/></svg><svg width='1356' height='691'><use href='#bands-1'/></svg><svg width='1356' height='511'><use href='#bands-2'/></svg></g><rect class="selected" x="558" y="661" width="798" height="30"/><circle class="selected" cx="288" cy="676" r="12"/></g>
<rect class="row" x="28" y="691" width="1328" height="30" fill="none" tabindex="0"><title>sending-bank:7
2027-01-08T09:14:12.655Z
receive settled from switch</title></rect>
<g class="shade" display="none"><g class='possible' fill='#fdeec6'><polygon points='78,166 78,721 138,721 258,691 318,691 438,511 498,511 498,166'/><svg width='1356' height='721'><use href='#bands-0'/></svg><svg width='1356' height='691'><use href='#bands-1'/></svg><svg width='1356' height='511'><use href='#bands-2'/></svg></g><g class='certain' fill='#cfe2fa'><polygon points='78,166 78,721 138,721 258,571 318,571 438,511 498,511 498,166'/><svg width='1356' height='721'><use href='#bands-0'/></svg><svg width='1356' height='571'><use href='#bands-1'/></svg><svg width='1356' height='511'><use href='#bands-2'/></svg></g><rect class="selected" x="558" y="691" width="798" height="30"/><circle class="selected" cx="108" cy="706" r="12"/></g>
<rect class="row" x="28" y="721" width="1328" height="30" fill="none" tabindex="0"><title>sending-bank:8
2027-01-08T09:14:12.671Z
account debited</title></rect>
<g class="shade" display="none"><g class='possible' fill='#fdeec6'><polygon points='78,166 78,751 138,751 258,691 318,691 438,511 498,511 498,166'/><svg width='1356' height='751'><use href='#bands-0'/></svg><svg width='1356' height='691'><use href='#bands-1'/></svg><svg width='1356' height='511'><use href='#bands-2'/></svg></g><g class='certain' fill='#cfe2fa'><polygon points='78,166 78,751 138,751 258,571 318,571 438,511 498,511 498,166'/><svg width='1356' height='751'><use href='#bands-0'/></svg><svg width='1356' height='571'><use href='#bands-1'/></svg><svg width='1356' height='511'><use href='#bands-2'/></svg></g><rect class="selected" x="558" y="721" width="798" height="30"/><circle class="selected" cx="108" cy="736" r="12"/></g>
<rect class="row" x="28" y="751" width="1328" height="30" fill="none" tabindex="0"><title>receiving-bank:4
2027-01-08T09:14:11.950Z
payee notified</title></rect>
<g class="shade" display="none"><g class='possible' fill='#fdeec6'><polygon points='78,166 78,301 138,301 258,421 318,421 438,781 498,781 498,166'/><svg width='1356' height='301'><use href='#bands-0'/></svg><svg width='1356' height='421'><use href='#bands-1'/></svg><svg width='1356' height='781'><use href='#bands-2'/></svg></g><g class='certain' fill='#cfe2fa'><polygon points='78,166 78,241 138,241 258,421 318,421 438,781 498,781 498,166'/><svg width='1356' height='241'><use href='#bands-0'/></svg><svg width='1356' height='421'><use href='#bands-1'/></svg><svg width='1356' height='781'><use href='#bands-2'/></svg></g><rect class="selected" x="558" y="751" width="798" height="30"/><circle class="selected" cx="468" cy="766" r="12"/></g>
</g>
<g class="over">
<text class="quiet" x="566" y="157">log:line</text>
<text class="quiet" x="701" y="157">its own clock</text>
<path class="rule" d="M108 196 H558"/>
<text x="566" y="200">sending-bank:1</text>
<text class="quiet" x="701" y="200">09:14:02.104Z</text>
<text class="quiet" x="814" y="200"></text>
<text x="882" y="200"><tspan class='remark'>customer confirms EUR 250.00</tspan> </text>
<path class="rule" d="M108 226 H558"/>
<text x="566" y="230">sending-bank:2</text>
<text class="quiet" x="701" y="230">09:14:02.120Z</text>
<text class="quiet" x="814" y="230">+16ms</text>
<text x="882" y="230"><tspan class='deed'>send transfer to switch</tspan> <tspan class='doubt'>[maybe lost]</tspan> </text>
<path class="rule" d="M108 256 H558"/>
<text x="566" y="260">sending-bank:3</text>
<text class="quiet" x="701" y="260">09:14:07.121Z</text>
<text class="quiet" x="814" y="260">+5.001s</text>
<text x="882" y="260"><tspan class='remark'>no answer after 5 s</tspan> </text>
<path class="rule" d="M108 286 H558"/>
<text x="566" y="290">sending-bank:4</text>
<text class="quiet" x="701" y="290">09:14:07.125Z</text>
<text class="quiet" x="814" y="290">+4ms</text>
<text x="882" y="290"><tspan class='deed'>retry transfer to switch, attempt 2</tspan> <tspan class='doubt'>[maybe lost]</tspan> </text>
<path class="rule" d="M108 586 H558"/>
<text x="566" y="590">sending-bank:5</text>
<text class="quiet" x="701" y="590">09:14:12.127Z</text>
<text class="quiet" x="814" y="590">+5.002s</text>
<text x="882" y="590"><tspan class='remark'>timed out, customer sees an error</tspan> </text>
<path class="rule" d="M108 616 H558"/>
<text x="566" y="620">sending-bank:6</text>
<text class="quiet" x="701" y="620">09:14:12.140Z</text>
<text class="quiet" x="814" y="620">+13ms</text>
<text x="882" y="620"><tspan class='deed'>send status-query to switch</tspan> </text>
<path class="rule" d="M108 706 H558"/>
<text x="566" y="710">sending-bank:7</text>
<text class="quiet" x="701" y="710">09:14:12.655Z</text>
<text class="quiet" x="814" y="710">+515ms</text>
<text x="882" y="710"><tspan class='deed'>receive settled from switch</tspan> <tspan class='doubt'>[ambiguous: attempt 1 or 2]</tspan> </text>
<path class="rule" d="M108 736 H558"/>
<text x="566" y="740">sending-bank:8</text>
<text class="quiet" x="701" y="740">09:14:12.671Z</text>
<text class="quiet" x="814" y="740">+16ms</text>
<text x="882" y="740"><tspan class='remark'>account debited</tspan> </text>
<path class="rule" d="M288 316 H558"/>
<text x="566" y="320">switch:1</text>
<text class="quiet" x="701" y="320">09:14:00.870Z</text>
<text class="quiet" x="814" y="320"></text>
<text x="882" y="320"><tspan class='deed'>receive transfer from sending-bank</tspan> <tspan class='doubt'>[ambiguous: attempt 1 or 2]</tspan> </text>
<path class="rule" d="M288 346 H558"/>
<text x="566" y="350">switch:2</text>
<text class="quiet" x="701" y="350">09:14:00.882Z</text>
<text class="quiet" x="814" y="350">+12ms</text>
<text x="882" y="350"><tspan class='remark'>funds reserved</tspan> </text>
<path class="rule" d="M288 376 H558"/>
<text x="566" y="380">switch:3</text>
<text class="quiet" x="701" y="380">09:14:00.890Z</text>
<text class="quiet" x="814" y="380">+8ms</text>
<text x="882" y="380"><tspan class='deed'>send credit to receiving-bank</tspan> <tspan class='loss'>[lost]</tspan> </text>
<path class="rule" d="M288 406 H558"/>
<text x="566" y="410">switch:4</text>
<text class="quiet" x="701" y="410">09:14:02.892Z</text>
<text class="quiet" x="814" y="410">+2.002s</text>
<text x="882" y="410"><tspan class='deed'>retry credit to receiving-bank, attempt 2</tspan> </text>
<path class="rule" d="M288 526 H558"/>
<text x="566" y="530">switch:5</text>
<text class="quiet" x="701" y="530">09:14:03.240Z</text>
<text class="quiet" x="814" y="530">+348ms</text>
<text x="882" y="530"><tspan class='deed'>receive accepted from receiving-bank</tspan> <tspan class='plain'>[sent at receiving-bank:3]</tspan> </text>
<path class="rule" d="M288 556 H558"/>
<text x="566" y="560">switch:6</text>
<text class="quiet" x="701" y="560">09:14:03.251Z</text>
<text class="quiet" x="814" y="560">+11ms</text>
<text x="882" y="560"><tspan class='deed'>send settled to sending-bank</tspan> <tspan class='doubt'>[maybe lost]</tspan> </text>
<path class="rule" d="M288 646 H558"/>
<text x="566" y="650">switch:7</text>
<text class="quiet" x="701" y="650">09:14:05.812Z</text>
<text class="quiet" x="814" y="650">+2.561s</text>
<text x="882" y="650"><tspan class='deed'>receive status-query from sending-bank</tspan> <tspan class='plain'>[sent at sending-bank:6]</tspan> </text>
<path class="rule" d="M288 676 H558"/>
<text x="566" y="680">switch:8</text>
<text class="quiet" x="701" y="680">09:14:05.820Z</text>
<text class="quiet" x="814" y="680">+8ms</text>
<text x="882" y="680"><tspan class='deed'>retry settled to sending-bank, attempt 2</tspan> <tspan class='doubt'>[maybe lost]</tspan> </text>
<path class="rule" d="M468 436 H558"/>
<text x="566" y="440">receiving-bank:1</text>
<text class="quiet" x="701" y="440">09:14:11.530Z</text>
<text class="quiet" x="814" y="440"></text>
<text x="882" y="440"><tspan class='deed'>receive credit from switch</tspan> <tspan class='plain'>[sent at switch:4]</tspan> </text>
<path class="rule" d="M468 466 H558"/>
<text x="566" y="470">receiving-bank:2</text>
<text class="quiet" x="701" y="470">09:14:11.702Z</text>
<text class="quiet" x="814" y="470">+172ms</text>
<text x="882" y="470"><tspan class='remark'>account credited</tspan> </text>
<path class="rule" d="M468 496 H558"/>
<text x="566" y="500">receiving-bank:3</text>
<text class="quiet" x="701" y="500">09:14:11.710Z</text>
<text class="quiet" x="814" y="500">+8ms</text>
<text x="882" y="500"><tspan class='deed'>send accepted to switch</tspan> </text>
<path class="rule" d="M468 766 H558"/>
<text x="566" y="770">receiving-bank:4</text>
<text class="quiet" x="701" y="770">09:14:11.950Z</text>
<text class="quiet" x="814" y="770">+240ms</text>
<text x="882" y="770"><tspan class='remark'>payee notified</tspan> </text>
<path class="lane" d="M108 166 V796"/>
<rect x="52" y="140" width="112" height="26" rx="5" fill="#1f2933"/>
<text class="machine" x="108" y="157">sending-bank</text>
<path class="lane" d="M288 166 V796"/>
<rect x="254" y="140" width="68" height="26" rx="5" fill="#1f2933"/>
<text class="machine" x="288" y="157">switch</text>
<path class="lane" d="M468 166 V796"/>
<rect x="404" y="140" width="128" height="26" rx="5" fill="#1f2933"/>
<text class="machine" x="468" y="157">receiving-bank</text>
<g class="arrow ambiguous" stroke="#c46f00"><line x1="108" y1="226" x2="288" y2="316" stroke-dasharray="6 4"/><path d="M-9 -4 L0 0 L-9 4 Z" fill="#c46f00" transform="translate(288 316) rotate(26.6) translate(-8)"/></g>
<g class="arrow ambiguous" stroke="#c46f00"><line x1="108" y1="286" x2="288" y2="316" stroke-dasharray="6 4"/><path d="M-9 -4 L0 0 L-9 4 Z" fill="#c46f00" transform="translate(288 316) rotate(9.5) translate(-8)"/></g>
<g class="arrow sure" stroke="#27496d"><line x1="288" y1="406" x2="468" y2="436" stroke-dasharray="none"/><path d="M-9 -4 L0 0 L-9 4 Z" fill="#27496d" transform="translate(468 436) rotate(9.5) translate(-5)"/></g>
<g class="arrow sure" stroke="#27496d"><line x1="468" y1="496" x2="288" y2="526" stroke-dasharray="none"/><path d="M-9 -4 L0 0 L-9 4 Z" fill="#27496d" transform="translate(288 526) rotate(170.5) translate(-5)"/></g>
<g class="arrow sure" stroke="#27496d"><line x1="108" y1="616" x2="288" y2="646" stroke-dasharray="none"/><path d="M-9 -4 L0 0 L-9 4 Z" fill="#27496d" transform="translate(288 646) rotate(9.5) translate(-5)"/></g>
<g class="arrow ambiguous" stroke="#c46f00"><line x1="288" y1="556" x2="108" y2="706" stroke-dasharray="6 4"/><path d="M-9 -4 L0 0 L-9 4 Z" fill="#c46f00" transform="translate(108 706) rotate(140.2) translate(-8)"/></g>
<g class="arrow ambiguous" stroke="#c46f00"><line x1="288" y1="676" x2="108" y2="706" stroke-dasharray="6 4"/><path d="M-9 -4 L0 0 L-9 4 Z" fill="#c46f00" transform="translate(108 706) rotate(170.5) translate(-8)"/></g>
<g class="arrow lost" stroke="#c52222"><line x1="288" y1="376" x2="414" y2="388" stroke-dasharray="none"/><path d="M-4 -4 L4 4 M-4 4 L4 -4" fill="#c52222" transform="translate(414 388) rotate(5.4) translate(0)"/></g>
<g transform="translate(108 226) rotate(26.6)" text-anchor="start">
<text class="tag halo" x="14" y="-5">transfer</text><text class="tag" x="14" y="-5">transfer</text>
</g>
<g transform="translate(108 286) rotate(9.5)" text-anchor="start">
<text class="tag halo" x="14" y="-5">transfer #2</text><text class="tag" x="14" y="-5">transfer #2</text>
</g>
<g transform="translate(288 406) rotate(9.5)" text-anchor="start">
<text class="tag halo" x="14" y="-5">credit #2</text><text class="tag" x="14" y="-5">credit #2</text>
</g>
<g transform="translate(468 496) rotate(-9.5)" text-anchor="end">
<text class="tag halo" x="-14" y="-5">accepted</text><text class="tag" x="-14" y="-5">accepted</text>
</g>
<g transform="translate(108 616) rotate(9.5)" text-anchor="start">
<text class="tag halo" x="14" y="-5">status-query</text><text class="tag" x="14" y="-5">status-query</text>
</g>
<g transform="translate(288 556) rotate(-39.8)" text-anchor="end">
<text class="tag halo" x="-14" y="-5">settled</text><text class="tag" x="-14" y="-5">settled</text>
</g>
<g transform="translate(288 676) rotate(-9.5)" text-anchor="end">
<text class="tag halo" x="-14" y="-5">settled #2</text><text class="tag" x="-14" y="-5">settled #2</text>
</g>
<g transform="translate(288 376) rotate(5.4)" text-anchor="start">
<text class="tag halo" x="14" y="-5">credit</text><text class="tag" x="14" y="-5">credit</text>
</g>
<rect x='104' y='192' width='8' height='8' fill='#fff' stroke='#66727f' stroke-width='1.6'/>
<circle cx='108' cy='226' r='5' fill='#27496d'/>
<rect x='104' y='252' width='8' height='8' fill='#fff' stroke='#66727f' stroke-width='1.6'/>
<circle cx='108' cy='286' r='5' fill='#27496d'/>
<rect x='104' y='582' width='8' height='8' fill='#fff' stroke='#66727f' stroke-width='1.6'/>
<circle cx='108' cy='616' r='5' fill='#27496d'/>
<circle cx="108" cy="706" r="8" fill="#c46f00"/>
<text class="machine" x="108" y="710">?</text>
<rect x='104' y='732' width='8' height='8' fill='#fff' stroke='#66727f' stroke-width='1.6'/>
<circle cx="288" cy="316" r="8" fill="#c46f00"/>
<text class="machine" x="288" y="320">?</text>
<rect x='284' y='342' width='8' height='8' fill='#fff' stroke='#66727f' stroke-width='1.6'/>
<circle cx='288' cy='376' r='5' fill='#27496d'/>
<circle cx='288' cy='406' r='5' fill='#27496d'/>
<circle cx='288' cy='526' r='5' fill='#27496d'/>
<circle cx='288' cy='556' r='5' fill='#27496d'/>
<circle cx='288' cy='646' r='5' fill='#27496d'/>
<circle cx='288' cy='676' r='5' fill='#27496d'/>
<circle cx='468' cy='436' r='5' fill='#27496d'/>
<rect x='464' y='462' width='8' height='8' fill='#fff' stroke='#66727f' stroke-width='1.6'/>
<circle cx='468' cy='496' r='5' fill='#27496d'/>
<rect x='464' y='762' width='8' height='8' fill='#fff' stroke='#66727f' stroke-width='1.6'/>
</g>
<text class='doubt' x='28' y='828'>•</text>
<text x='44' y='828'>transfer from sending-bank to switch was sent twice and received once. Maybe lost: attempt 1 or 2.</text>
<text class='doubt' x='28' y='848'>•</text>
<text x='44' y='848'>settled from switch to sending-bank was sent twice and received once. Maybe lost: attempt 1 or 2.</text>
<text class='loss' x='28' y='868'>•</text>
<text x='44' y='868'>credit from switch to receiving-bank was sent twice and received once. Lost: attempt 1.</text>
<text class='plain' x='28' y='888'>•</text>
<text x='44' y='888'>Clocks disagree: switch:7 happened after sending-bank:6, but is stamped 6.328s earlier.</text>
<text class='plain' x='28' y='908'>•</text>
<text x='44' y='908'>Clocks disagree: switch:5 happened after receiving-bank:3, but is stamped 8.47s earlier.</text>
</svg>
