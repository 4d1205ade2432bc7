.stage { position: relative; overflow: hidden; border-radius: 20px }
canvas { position: absolute; inset: 0; width: 100%; height: 100% }
#orchard { touch-action: pan-y pinch-zoom }
.over-tree { cursor: pointer }

.when { position: absolute; inset: 0.9rem auto auto 1.1rem; display: grid; justify-items: start; color: #fff; text-shadow: 0 1px 6px rgb(20 30 70 / 0.6); pointer-events: none }
.when span { font-size: 0.75rem; letter-spacing: 0.14em; text-transform: uppercase }
.when strong { font: 600 clamp(1.1rem, 2.4vw, 1.8rem) / 1.2 var(--font-heading) }
.when button { margin-top: 0.4rem; border: 0; background: rgb(255 250 244 / 0.88); color: #3d2428; pointer-events: auto }
#air { pointer-events: none }
