<style>
text { font: 14px Arial, Helvetica, "Liberation Sans", sans-serif; fill: #1f2933 }
.title { font: bold 28px Georgia, "Liberation Serif", serif }
.bold { font-weight: bold }
.small { font-size: 12px }
.rule { font-size: 13px }
.faint { font-size: 10px; fill: #66727f }
.km, .end { text-anchor: end }
.minute { text-anchor: middle }
.number { font-size: 11px; font-weight: bold; text-anchor: middle }
.badge { fill: #ffe08a; stroke: #1f2933 }
.panel { fill: #f3f5f7 }
.minor { stroke: #d8e0e8; stroke-width: 0.8 }
.major { stroke: #9aa9b8 }
.axis { stroke: #1f2933; stroke-width: 1.5; stroke-linecap: square }
.slope { stroke: #1f2933; stroke-width: 2; stroke-linecap: round }
.bicycle { fill: none; stroke: #1f2933; stroke-width: 2; stroke-linecap: round; stroke-linejoin: round }
.ride { fill: none; stroke-linejoin: round }
.rider0 .ride { stroke: #4aa3df; stroke-width: 6 }
.rider1 .ride { stroke: #d9480f; stroke-width: 3.5; stroke-dasharray: 11 6 }
.rider2 .ride { stroke: #14532d; stroke-width: 3.5; stroke-dasharray: 0.1 6; stroke-linecap: round }
.rider0 .name { fill: #1667a0 }
.rider1 .name { fill: #c2410c }
.rider2 .name { fill: #14532d }
.band { fill: #ffd24d; opacity: 0.5 }
.rim { fill: none; stroke: #1f2933; stroke-linejoin: round }
.cap { fill: none; stroke: #1f2933; stroke-width: 2.6; stroke-linecap: round; stroke-linejoin: round }
.bracket { fill: none; stroke: #1f2933; stroke-width: 1.5 }
.dot { fill: #ffe08a; stroke: #1f2933; stroke-width: 1.5 }
.needle { stroke: #1f2933 }
</style>
