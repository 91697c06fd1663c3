.playback { position: relative; container-type: inline-size; }

.playback-time {
  position: absolute;
  right: 1.2%;
  bottom: 27%;
  padding: 0.1em 0.4em;
  border-radius: 0.3em;
  background: var(--ink);
  color: var(--coat);
  font: 700 2.4cqw/1.2 var(--font-heading);
  font-variant-numeric: lining-nums tabular-nums;
}
