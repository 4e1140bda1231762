<style>
/* Without animation, these rules draw the final picture. Each animation below only says how
   something looked before then, and elements give their own times and distances as variables. */
svg { background: #faf6ee }
text { font-family: system-ui, "Helvetica Neue", Arial, sans-serif; fill: #1f2937 }
.paper { fill: #faf6ee }
.card { fill: #fff; stroke: #e7e0d2 }
.grid { stroke: #1f2937; stroke-opacity: .07 }
.floor { stroke: #6b7280; stroke-width: 1.5 }
.bold { font-weight: 700 }
.quiet { fill: #5b6472 }
.middle { text-anchor: middle }
.white { fill: #fff }
.ink { fill: #374151 }
.first { fill: #1d62d8 }
.second { fill: #b45d09 }
.lane { fill-opacity: .07 }
.chip rect { stroke: #fff; stroke-width: .6 }
.chip text { fill: #fff; font-weight: 700; text-anchor: middle }
.average { stroke-width: 2 }
.average.first { stroke: #1d62d8 }
.average.second { stroke: #b45d09 }
.tether { stroke: #6b7280; stroke-opacity: .45; stroke-width: 1.3; vector-effect: non-scaling-stroke }
.dot { fill: #7d8ba1; stroke-width: 0 }
.extreme, .accent { fill: #d61f69 }
.zone { fill: #d61f69; fill-opacity: .07 }
.limit { stroke: #d61f69; stroke-width: 2 }
.mirror { stroke-dasharray: 5 5 }

@media screen {
  .brief { animation: shown var(--for) var(--at) }
  .later { animation: hidden 1ms calc(var(--at) - 1ms) backwards }

  .hop { animation: hop calc(var(--span) * .35) var(--start) ease-in-out backwards }
  .tether { animation: flip calc(var(--span) * .35) var(--start) ease-in-out backwards }
  .slide, .stretch, .before, .after {
    animation: calc(var(--span) * .25) calc(var(--start) + var(--span) * .35) ease-in-out backwards
  }
  .slide { animation-name: slide }
  .stretch { animation-name: stretch }
  .before { animation-name: before }
  .after { animation-name: after }

  .dot {
    animation:
      var(--glow, none) 12s var(--at) linear,
      var(--fall, drop) var(--for) var(--at) ease-in backwards,
      var(--light, none) 600ms var(--lit, 0s) ease-out backwards
  }
  .followed { --glow: glow; --fall: fly }
  .extreme { --light: light }

  .carry { animation: carry calc(var(--span) * .5) var(--start) ease-in-out backwards }
  .reveal {
    animation: reveal calc(var(--span) * .3) calc(var(--start) + var(--span) * .5) backwards
  }
}

@keyframes shown { from, to { visibility: visible } }
@keyframes hidden { from, to { visibility: hidden } }
@keyframes hop { from { transform: translateY(var(--dy)) } }
@keyframes flip {
  from { transform: translateY(var(--dy)) scaleY(var(--scale)) }
  to { transform: translateY(0) scaleY(1) }
}
@keyframes slide { from { transform: translateX(var(--dx)) } }
@keyframes stretch {
  from { transform: translateX(var(--old-x)) scaleX(var(--old-width)) }
  to { transform: translateX(var(--x)) scaleX(var(--width)) }
}
@keyframes before { from, 50% { opacity: 1 } 51%, to { opacity: 0 } }
@keyframes after { from, 50% { opacity: 0 } 51%, to { opacity: 1 } }
@keyframes drop {
  from { visibility: hidden; transform: translateY(var(--dy)) }
}
@keyframes fly {
  from {
    visibility: hidden; transform: translate(var(--dx), var(--dy));
    animation-timing-function: ease-in-out
  }
  55% { transform: translate(0, var(--drop)) }
}
@keyframes glow {
  from, 70% { stroke: #37415166; stroke-width: var(--halo) }
  to { stroke: #37415100; stroke-width: var(--halo) }
}
@keyframes light {
  from { fill: #7d8ba1 }
  15% { fill: #d61f69; stroke: #d61f6999; stroke-width: 0 }
  to { stroke: #d61f6900; stroke-width: 16px }
}
@keyframes carry { from { transform: translate(var(--dx), var(--dy)) } }
@keyframes reveal { from { opacity: 0 } }
</style>
