.pizza { display: block; width: 100%; height: auto }
.crust { fill: #d9964a }
.sauce { fill: #cc4426 }

.spare { opacity: 0.35; filter: saturate(0.5) }
.spare .crust { stroke: var(--foreground); stroke-width: 2; stroke-dasharray: 4 3 }

.tag circle { fill: #fffaf2; stroke: #0003 }
.tag text { fill: #3a2a1c; font: 700 11px var(--font-sans); text-anchor: middle; dominant-baseline: central }
.mine .tag circle { fill: var(--mine); stroke: #fff; stroke-width: 1.5 }
.mine .tag text { fill: #fff }
