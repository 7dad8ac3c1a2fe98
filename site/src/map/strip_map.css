.map {
  position: relative;
  overflow: hidden;
  user-select: none;
  print-color-adjust: exact;
}

.map > svg { display: block; width: 100% }

.unclear { --tone: var(--query) }
.ghost { fill: var(--tone); fill-opacity: 0.45; stroke: var(--ink); stroke-width: 2 }
.stretch { fill: var(--tone); fill-opacity: 0.16; stroke: var(--tone); stroke-opacity: 0.4 }
.leader { stroke: var(--tone); stroke-width: 1.25 }
.finding rect { fill: var(--tone); stroke: var(--sheet) }
.finding.unclear rect { fill: var(--sheet); stroke: var(--tone) }
.finding.not-revisited rect { stroke: var(--ink); stroke-width: 1.5; rx: 0 }
.landmark { fill: var(--ink) }
.landmark-name { fill: var(--ink); font-size: 12px; font-style: italic; text-anchor: middle }

.link {
  fill: none;
  stroke: var(--tone);
  stroke-width: 3;
  stroke-dasharray: 6 4;
}

@media (prefers-reduced-motion: no-preference) {
  .link { animation: seep 0.6s linear 3 }
}

@keyframes seep { to { stroke-dashoffset: -10 } }

.tag, .pin {
  position: absolute;
  translate: -50% -50%;
  background: var(--tone);
  color: var(--on-tone);
  box-shadow: 0 1px 3px #0004;
}

.tag {
  top: 5.4%;
  width: auto;
  min-width: 24px;
  padding: 0 8px;
  border-radius: 5px;
  font-size: 12px;
  font-weight: 600;
  line-height: 24px;
  text-align: center;
  white-space: nowrap;
}

.pin {
  display: grid;
  place-content: center;
  width: 29px;
  height: 29px;
  padding: 0;
  border: 2px solid var(--sheet);
  border-radius: 50%;
  font-size: 15px;
}

.pin.unclear { border: 2px dashed var(--tone); background: var(--sheet); color: var(--tone) }
.pin.not-revisited { border-color: var(--ink); border-radius: 3px }

.tag:hover, .pin:hover { z-index: 1; scale: 1.1 }
.pin[aria-current="true"] { z-index: 1; box-shadow: 0 0 0 3px var(--ink) }

.pin b {
  position: absolute;
  top: -10px;
  left: 14px;
  padding: 0 3px;
  border-radius: 6px;
  background: var(--sheet);
  color: var(--ink);
  font-size: 10px;
  line-height: 13px;
}

.crowded {
  position: absolute;
  right: 6px;
  top: 39.8%;
  margin: 0;
  padding: 0 6px;
  border-radius: 4px;
  background: var(--sheet);
  font-size: 11px;
  pointer-events: none;
}
