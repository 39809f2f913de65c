/* A frame keeps its colors in dark mode, as the real one would. */
.clean { --fabric: #fdf6d8 }
.coated { --fabric: #a583ee }
.exposed { --fabric: #8fe0b5 }
.finished { --fabric: #c3bbb2 }

.frame {
  --thread: rgb(0 0 0 / 0.07);
  position: relative;
  text-decoration: none;
  display: inline-grid;
  flex: none;
  grid-template-rows: 1fr auto;
  width: 2.75em;
  height: 3.4em;
  border: 0.18em solid #57534e;
  border-radius: 0.3em;
  background:
    repeating-linear-gradient(var(--thread) 0 1px, transparent 1px 4px),
    repeating-linear-gradient(90deg, var(--thread) 0 1px, transparent 1px 4px),
    var(--fabric);
  print-color-adjust: exact;
}

.frame b {
  grid-row: 2;
  background: #57534e;
  color: #fff;
  font-size: 0.85em;
  line-height: 1.2;
  padding-top: 0.1em;
  text-align: center;
}

.frame.offered { border-style: dashed; border-color: #8c857e; background-clip: padding-box }
.frame.offered b { background: #fff; color: #1c1917 }

.frame.gap, .frame.awaited {
  place-content: center;
  grid-template-rows: auto;
  border: 0.12em dashed;
  background: none;
  color: var(--destructive);
  font-weight: 700;
}

.frame.awaited { color: var(--muted-foreground) }

.stencil { display: grid; place-items: center }

.stencil :global(svg) {
  width: 1.6em;
  height: 1.6em;
  fill: currentColor;
  stroke: #1c1917;
  stroke-width: 1;
}

.lock {
  position: absolute;
  inset: -0.55em -0.55em auto auto;
  display: grid;
  padding: 0.2em;
  border-radius: 50%;
  background: #fbbf24;
  color: #451a03;
}

.lock :global(svg) { width: 0.75em; height: 0.75em; stroke-width: 3 }

.stage-name { display: inline-flex; align-items: center; gap: 0.5em }

.ink-dot, .stage-chip {
  display: inline-block;
  flex: none;
  width: 0.85em;
  height: 0.85em;
  border-radius: 0.15em;
  box-shadow: 0 0 0 1px rgb(128 128 128 / 0.6);
  print-color-adjust: exact;
}

.ink-dot { border-radius: 50%; margin-inline: 1px 0.4em; vertical-align: -0.08em }
.stage-chip { background: var(--fabric) }
