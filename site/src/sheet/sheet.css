/* A poster is a sheet of A4, turned sideways. Its lengths are in --mm, which is a real millimeter
   in print and shrinks with the sheet on a screen. fit.stet relies on them. */
.sheet { container-type: inline-size; color-scheme: light }

.paper {
  --mm: calc(100cqw / 297);
  --ink: #14201b;
  --green: #0b6b43;
  --red: #b3261e;

  display: grid;
  grid-template: auto 1fr auto auto / calc(66 * var(--mm)) minmax(0, 1fr);
  column-gap: calc(6 * var(--mm));
  box-sizing: border-box;
  min-height: calc(209 * var(--mm));
  padding: calc(10 * var(--mm));
  box-decoration-break: clone;
  background: white;
  color: var(--ink);
  font-family: "Helvetica Neue", Helvetica, Arial, "Liberation Sans", sans-serif;
  font-size: calc(4 * var(--mm));
  font-variant-numeric: tabular-nums;
  line-height: 1.15;
  print-color-adjust: exact;
  text-size-adjust: none;
}

.paper :is(h2, h3, p, ol, dl, dt, dd, small) { margin: 0; padding: 0; color: inherit; font-family: inherit }

header {
  grid-column: 1 / -1;
  display: flex;
  align-items: center;
  gap: calc(7 * var(--mm));
  margin-bottom: calc(4 * var(--mm));
  padding-bottom: calc(3.5 * var(--mm));
  border-bottom: calc(1 * var(--mm)) solid var(--green);
}

.paper .line-number {
  display: flex;
  align-items: center;
  gap: calc(3 * var(--mm));
  height: calc(22 * var(--mm));
  padding: 0 calc(6 * var(--mm)) 0 calc(4.5 * var(--mm));
  border-radius: calc(3 * var(--mm));
  background: var(--green);
  color: white;
  font-size: calc(17 * var(--mm));
  font-weight: 700;
  white-space: nowrap;
}

.line-number :global(svg) { width: 0.55em; height: 0.55em }
.stop-name { flex: 1 1 auto; font-size: calc(12 * var(--mm)); font-weight: 700; line-height: 0.92; letter-spacing: -0.02em }
.destination { display: grid; max-width: 36%; text-align: right }
.destination small { font-size: calc(4.2 * var(--mm)) }
.destination strong { color: var(--green); font-size: calc(7.5 * var(--mm)); line-height: 1 }

.stops { grid-row: 2 / 4; display: flex; flex-direction: column; font-size: calc(var(--size) * var(--mm)) }
.paper .caption { margin-bottom: calc(2 * var(--mm)); color: #55625c; font-size: calc(3.1 * var(--mm)) }
.stops ol { flex: 1; display: flex; flex-direction: column; list-style: none }

.stops li {
  --line: var(--green);

  position: relative;
  flex: 1 0 auto;
  display: flex;
  align-items: center;
  max-height: 2.6em;
  margin: 0;
  padding: 0 0 0 4.4em;
}

.stops li b { position: absolute; left: 0; width: 2.9em; font-size: 0.9em; font-weight: 400; text-align: right; white-space: nowrap }
.stops li::before, .stops li::after { content: ""; position: absolute; box-sizing: border-box }
.stops li::before { inset: 0 auto -1px 3.35em; width: 0.3em; background: var(--line) }
.stops li:first-child::before { top: 50% }
.stops li:last-child::before { bottom: 50% }
.stops li::after { left: 3.1em; width: 0.8em; height: 0.8em; border: 0.2em solid var(--line); border-radius: 50%; background: white }
.stops .passed { --line: #b4bdb9; color: #66726d }
.stops .here::before { background: linear-gradient(#b4bdb9 50%, var(--green) 50%) }
.stops .here:first-child::before { background: var(--green) }
.stops .here::after { left: 2.9em; width: 1.2em; height: 1.2em; background: var(--green) }
.stops .here, .stops li:last-child { font-weight: 700 }
.stops .here span { color: var(--green) }
.stops small { font-size: 0.8em; font-weight: 400 }

.days { display: flex; gap: calc(3 * var(--mm)) }
.day { --tone: var(--ink); flex: 1 1 0; display: flex; flex-direction: column; min-width: calc(36 * var(--mm)) }
.day.restful { --tone: var(--red); }

.paper h3 {
  display: flex;
  align-items: center;
  box-sizing: border-box;
  min-height: calc(11.5 * var(--mm));
  padding: 0 calc(2.2 * var(--mm));
  border-radius: calc(1.5 * var(--mm)) calc(1.5 * var(--mm)) 0 0;
  background: var(--tone);
  color: white;
  font-size: calc(3.6 * var(--mm));
  font-weight: 700;
  line-height: 1.08;
}

.hours { flex: 1; display: flex; flex-direction: column; font-size: calc(var(--size) * var(--mm)); line-height: 1.32 }

/* The rule under a row is a shadow, since a border can't be thinner than a pixel on a small sheet. */
.hour { flex: none; display: flex; box-shadow: inset 0 -0.5px #aeb8b3; break-inside: avoid }

.hour b {
  flex: none;
  display: flex;
  align-items: center;
  justify-content: center;
  width: 3.25em;
  margin-right: 0.35em;
  background: color-mix(in srgb, var(--tone) 11%, transparent);
  color: var(--tone);
  white-space: nowrap;
}

.minutes { display: flex; flex-wrap: wrap; align-content: center; padding: 0.1em 0 }
.entry { min-width: 2.1em; white-space: nowrap }
.entry.fresh { box-sizing: border-box; margin-inline: -0.2em 0.2em; padding-left: 0.2em; border-radius: 0.25em; background: #ffdf6b }
.entry.marked { box-sizing: border-box; padding-right: 0.45em; white-space: normal; overflow-wrap: anywhere }
.entry.marked.fresh { padding-right: 0.25em }
.entry sup { position: relative; top: -0.3em; margin-left: 0.03em; color: var(--green); font-size: 0.7em; font-weight: 700; line-height: 0; vertical-align: baseline }

.paper .midnight {
  display: flex;
  align-items: center;
  gap: 0.4em;
  height: 1.9em;
  padding-left: 0.6em;
  background: #22305c;
  color: white;
  font-size: 0.62em;
  white-space: nowrap;
}

.midnight :global(svg) { width: 1.1em; height: 1.1em }
.paper .no-service { padding: 1em 0.4em; font-size: calc(5 * var(--mm)); font-weight: 700; text-align: center }

.paper .notes { display: grid; gap: calc(0.9em / 3.7); padding-top: calc(3 * var(--mm)); font-size: calc(var(--size) * var(--mm)); line-height: 1.2 }
.notes dl { display: contents }
.notes :is(dd, p) { white-space: pre-wrap; tab-size: 2; overflow-wrap: anywhere }
.notes div { display: flex; gap: 0.6em }
.paper .notes dt { flex: none; min-width: 1.25em; height: 1.2em; border-radius: 0.25em; background: var(--green); color: white; font-size: 1em; font-weight: 700; text-align: center }

footer {
  grid-column: 1 / -1;
  display: flex;
  align-items: baseline;
  gap: calc(5 * var(--mm));
  margin-top: calc(3 * var(--mm));
  padding-top: calc(2 * var(--mm));
  box-shadow: inset 0 0.5px var(--ink);
  font-size: calc(2.9 * var(--mm));
}

.valid-from { font-size: calc(3.9 * var(--mm)); white-space: nowrap }
.key { flex: 1; color: #55625c }
.operator { max-width: 30%; font-weight: 700; text-align: right }
