.trembling { animation: tremble 0.16s infinite; }

.peel { fill: var(--skin); stroke: #5b4e38; stroke-width: 1.5; stroke-linejoin: round; }
.dyed .peel { fill: color-mix(in srgb, var(--rich) 55%, var(--skin)); }
.hatchling .withered { fill: #6b5c42; }

.hatchling :global(.arm) { animation: sway 3.4s ease-in-out infinite alternate; }
.whiff { color: var(--gold); animation: drift 6s linear infinite; }

@keyframes tremble {
  25% { transform: rotate(2deg); }
  75% { transform: rotate(-2deg); }
}

@keyframes sway {
  from { transform: rotate(-1.8deg); }
  to { transform: rotate(1.8deg); }
}

@keyframes drift {
  from { opacity: 0; }
  35% { opacity: 0.75; }
  to { opacity: 0; transform: translateY(-130px) rotate(25deg); }
}
