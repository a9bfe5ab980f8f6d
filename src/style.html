<style>
  text { font: 12px "DejaVu Sans Mono", Menlo, Consolas, monospace; fill: #1f2933 }
  .heading { font: bold 20px "Helvetica Neue", Arial, sans-serif }
  .machine { font-weight: bold; text-anchor: middle; fill: #fff }
  .quiet, text.plain, text.unknown, tspan.plain, tspan.unknown { fill: #66727f }
  text.doubt, tspan.doubt { fill: #a85a00 }
  text.loss, tspan.loss { fill: #c52222 }
  tspan.doubt, tspan.loss { font-weight: bold }
  .remark { font-style: italic }
  .tag { font-size: 11px }
  .halo { stroke: #fff; stroke-width: 3px; stroke-linejoin: round }
  .rule { stroke: #b9c2cc; stroke-dasharray: 1 4 }
  .lane { stroke: #8793a0; stroke-width: 2 }
  .absent { stroke-dasharray: 3 6 }
  .arrow { stroke-width: 1.6; fill: none }
  .selected { fill: none; stroke: #1766d1; stroke-width: 2 }
  .over, .shade, .initial { pointer-events: none }
  .row { pointer-events: all; cursor: pointer; outline: none }
  .row:hover { fill: #1766d1; fill-opacity: 0.06 }
  .row:focus + .shade { display: inline }
  .rows:focus-within .initial { display: none }
</style>
