<style>
  text { font: 14px system-ui, sans-serif; fill: #9aa3c4 }
  .title { font-size: 28px; font-weight: 600; fill: #f2f4ff }
  .name { font-size: 16px; font-weight: 600; fill: #f2f4ff }
  .caption { font-size: 22px; font-weight: 600; fill: #f2f4ff }
  .quiet { fill: #9aa3c4 }
  .small { font-size: 11px }
  .sheet text { font: 13px ui-monospace, "DejaVu Sans Mono", monospace }
  .sheet .pattern { fill: #f2f4ff }
  text.flow, .sheet .flow { fill: #5dffa8 }
  text.stall, .sheet .stall { fill: #ffc24b }
  text.slack, .sheet .slack { fill: #ff6a4d }
  .panel { fill: #0c0e1d; stroke: #1e2340 }
  .line { fill: none; stroke-linecap: round; stroke-linejoin: round }
  .body { fill: #252a4a }
  .arm { stroke: #4a528a; stroke-opacity: 0.65; stroke-linecap: round }
  .hand { fill: #7780b5 }
  .string { stroke: #b9c0e4; stroke-width: 1.3 }
  .guide { stroke-opacity: 0.2 }
  .stall-ring { fill: none; stroke: #ffc24b; stroke-width: 2; stroke-dasharray: 5 4.4 }
  .slack-string { stroke: #ff6a4d; stroke-width: 4; stroke-dasharray: 9 5 }
</style>
<filter id="glow" filterUnits="userSpaceOnUse" x="0" y="0" width="960" height="640">
  <feGaussianBlur in="SourceGraphic" stdDeviation="7" result="wide"/>
  <feGaussianBlur in="SourceGraphic" stdDeviation="2" result="near"/>
  <feMerge>
    <feMergeNode in="wide"/><feMergeNode in="wide"/><feMergeNode in="near"/>
    <feMergeNode in="SourceGraphic"/>
  </feMerge>
</filter>
