.stage { position: relative; overflow: hidden; border-radius: 20px }
canvas { position: absolute; inset: 0; width: 100%; height: 100% }
#orchard { touch-action: pan-y pinch-zoom }
.over-tree { cursor: pointer }
