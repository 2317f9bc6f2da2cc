.hour-0 { --sky: #f6c9a8; --tint: #b06a7a; --shade: 17%; --glass: #ffd77a }
.hour-1 { --sky: #d6e6e4; --tint: #ffd9a0; --shade: 8% }
.hour-2 { --sky: #bfe0ee }
.hour-3 { --sky: #aedaf0 }
.hour-4 { --sky: #b7dcec }
.hour-5 { --sky: #d3e2df; --tint: #ffc070; --shade: 10% }
.hour-6 { --sky: #f7d39a; --tint: #e0803c; --shade: 19% }
.hour-7 { --sky: #d9808a; --tint: #47306e; --shade: 40%; --glass: #ffd77a; --night: 0.35 }
.hour-8 { --sky: #161d44; --tint: #111a45; --shade: 62%; --glass: #ffd25e; --night: 1 }

:is(path, rect, circle, ellipse) {
  --paint: color-mix(in srgb, currentColor, var(--tint, #fff) var(--shade, 0%));
  fill: var(--paint);
  transition: fill 0.9s, stroke 0.9s, opacity 0.9s, translate 0.9s;
}

.line { fill: none; stroke: var(--paint); stroke-width: 2.5; stroke-linecap: round; stroke-linejoin: round }
.road { stroke-width: 13 }
.eaves { stroke-width: 6 }
.planks { stroke-width: 1.2 }
.sky { fill: var(--sky) }
.sun { fill: #ffe9a3 }
.moon { fill: #f5f0d8; opacity: var(--night, 0) }
.stars { stroke: #fff; stroke-width: 2.5; stroke-linecap: round; opacity: var(--night, 0) }
.window { fill: var(--glass, #4d6b7c) }
.lamp { fill: #5f7684 }
.fog { opacity: 0.55; filter: blur(12px) }

.wednesday { --sky: #9fd4f2 }
.wednesday .lamp { fill: #ffe27a }
.wednesday .gate { translate: 0 -16px }
.beam { fill: #fff3b0; opacity: 0.5; filter: blur(5px) }
.clouds, .smoke, .waves { opacity: 0.7 }

@media (prefers-reduced-motion: no-preference) {
  .clouds { animation: drift 40s ease-in-out infinite alternate }
  .waves { animation: lap 4s ease-in-out infinite alternate }
  .wednesday .wheel { animation: turn 9s linear infinite }
  .ferry { animation: bob 3s ease-in-out infinite alternate }
}

@keyframes drift { to { translate: 60px 0 } }
@keyframes lap { to { translate: 8px 2px } }
@keyframes bob { to { translate: 0 3px } }
@keyframes turn { to { rotate: 1turn } }
