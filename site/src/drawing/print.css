/* The tones of a sepia print. They're the same by day and by night. */
.print {
  display: block;
  inline-size: 100%;
  block-size: 100%;
  stroke-linecap: round;
  stroke-linejoin: round;
}

.print :global(.ink) { fill: hsl(25 35% 12%) }
.print :global(.skin) { fill: currentColor }
.print :global(.linen) { fill: hsl(40 48% 88%) }
.print :global(.veil) { fill: hsl(40 50% 92% / 75%) }
.print :global(.shade) { fill: hsl(25 45% 12% / 16%) }
.print :global(.light) { fill: hsl(42 60% 94% / 28%) }
.print :global(.sky) { fill: hsl(39 44% 80%) }
.print :global(.wall) { fill: hsl(32 19% 49%) }
.print :global(.stone) { fill: hsl(35 29% 64%) }
.print :global(.straw) { fill: hsl(37 38% 61%) }
.print :global(.timber) { fill: hsl(27 30% 31%) }
.print :global(.glass) { fill: hsl(27 26% 24%) }
.print :global(.leaves) { fill: hsl(30 20% 29%) }

.print :global(.line) { fill: none; stroke: hsl(25 38% 24%); stroke-width: 1.6 }
.print :global(.seam) { fill: none; stroke: hsl(25 40% 8% / 28%); stroke-width: 2 }
.print :global(.dots) { stroke: hsl(26 40% 48%); stroke-width: 2 }
.print :global(.buttons) { stroke: hsl(36 35% 62%); stroke-width: 4.5 }
.print :global(.blossom) { stroke: hsl(42 60% 94%); stroke-width: 12 }
.print :global(.glazing) { fill: none; stroke: hsl(38 36% 76%); stroke-width: 6 }
.print :global(.mortar) { fill: none; stroke: hsl(38 36% 76% / 35%); stroke-width: 2; stroke-linecap: butt }
.print :global(.joints) { stroke: hsl(25 40% 12% / 20%); stroke-width: 34; stroke-linecap: butt }

.scratches { fill: none; stroke: hsl(42 60% 94% / 40%); stroke-width: 1.5 }
