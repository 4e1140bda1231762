<style>
svg { background: #faf6ee }
text { font-family: system-ui, "Helvetica Neue", Arial, sans-serif; fill: #1f2937 }
.paper { fill: #faf6ee }
.card { fill: #fff; stroke: #e7e0d2 }
.grid { stroke: #1f2937; stroke-opacity: .07 }
.floor { stroke: #6b7280; stroke-width: 1.5 }
.bold { font-weight: 700 }
.quiet { fill: #5b6472 }
.middle { text-anchor: middle }
.white { fill: #fff }
.ink { fill: #374151 }
.first { fill: #1d62d8 }
.second { fill: #b45d09 }
.lane { fill-opacity: .07 }
.chip rect { stroke: #fff; stroke-width: .6 }
.chip text { fill: #fff; font-weight: 700; text-anchor: middle }
.average { stroke-width: 2 }
.average.first { stroke: #1d62d8 }
.average.second { stroke: #b45d09 }
.tether { stroke: #6b7280; stroke-opacity: .45; stroke-width: 1.3; vector-effect: non-scaling-stroke }
.dot { fill: #7d8ba1 }
.extreme, .accent { fill: #d61f69 }
.zone { fill: #d61f69; fill-opacity: .07 }
.limit { stroke: #d61f69; stroke-width: 2 }
.mirror { stroke-dasharray: 5 5 }
</style>
