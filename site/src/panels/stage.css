.stage { padding: 0; overflow: hidden; }
.picture { position: relative; transition: filter 0.3s; }
.rewinding { filter: grayscale(0.8) sepia(0.5) hue-rotate(150deg); }
.overlay { position: absolute; inset: 0; width: 100%; height: 100%; }

.target { fill: transparent; stroke: transparent; stroke-width: 3; cursor: pointer; outline: none; }
.target:focus-visible { stroke: #1769e0; stroke-width: 5; }

@media (hover: hover) {
  .target:hover { fill: #ffffff26; stroke: white; }
}

.route { fill: none; stroke: #2c5a57; stroke-width: 3; pointer-events: none; }
.route path { stroke-width: 6; stroke-linecap: round; stroke-dasharray: 0 14; }
.route.trouble { stroke: var(--alarm); }

.advice {
  display: grid;
  place-items: center;
  min-height: 3.25rem;
  margin: 0;
  padding: 0.25rem 1rem;
  line-height: 1.3;
  text-align: center;
  font-size: 1rem;
  color: var(--paper);
}

.advice.trouble { background: #5b2323; }

/* There's room for the longest advice, so that the buttons below don't move under a finger. */
@media (max-width: 44rem) {
  .advice { min-height: 4rem; font-size: 0.875rem; }
}
