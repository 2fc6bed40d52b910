@import "stet/look";

@palette { color: #0b6b43 }

:root { --easel: light-dark(#e7e5de, #191d1b) }

/* The frame */

.bar { display: flex; flex-wrap: wrap; align-items: center; gap: 0.5rem 1.5rem; padding: 0.6rem 1rem; border-bottom: 1px solid var(--border) }
.bar h1 { display: flex; align-items: center; gap: 0.6rem; margin: 0; font-size: 1.05rem; white-space: nowrap }
.bar h1 svg { box-sizing: content-box; width: 1.25rem; height: 1.25rem; padding: 0.35rem; border-radius: 0.45rem; background: #0b6b43; color: white }

.bar [role=tablist] { align-self: stretch; margin: -0.6rem 0; border: 0; box-shadow: none }
.app .screen { padding: 0 }
.line-menu { margin-left: auto; --gap: 0.4rem }
.bar .alert { flex-basis: 100%; margin: 0 }

@media screen and (width >= 960px) {
  .app { display: grid; grid-template: auto minmax(0, 1fr) / minmax(0, 1fr); height: 100dvh }
  .screen { height: 100%; overflow: auto }
  .editor .part { flex: 1 1 0 }
  .editor, .easel { box-sizing: border-box; height: 100%; overflow: auto }
}

@media screen and (width < 960px) {
  .bar { column-gap: 0.5rem }
  .bar [role=tablist] { order: 1; flex-basis: 100%; margin-top: 0 }
}

@media screen and (width < 480px) {
  .bar h1 { gap: 0; font-size: 0 }
  .app .batch table { min-width: 0 !important }
  .app .help dl { grid-template-columns: 1fr }
  .app :is(.easel, .batch, .trips) { padding-inline: 0.75rem }
}

/* The editor */

.editor { display: flex; flex-direction: column; gap: 0.75rem; padding: 0.5rem 1rem 1rem }
.editor [role=tablist] { flex: none }
.editor .part { height: 20rem; min-height: 12rem; padding: 0; container-type: size; --code-min-height: 100cqh; --code-max-height: 100cqh }
.verdict p, .mistakes { margin: 0 }
.all-well { display: flex; align-items: center; gap: 0.4rem; color: var(--primary-text) }

.mistakes {
  max-height: 8.5rem;
  overflow: auto;
  padding: 0.5rem 0.75rem;
  border-radius: var(--radius);
  background: color-mix(in srgb, var(--destructive) 9%, transparent);
  list-style: none;
}

.mistakes .link { margin-right: 0.25rem; color: inherit; font-weight: 600 }
.help { font-size: 0.875rem }
.help dl { display: grid; grid-template-columns: auto 1fr; gap: 0.4rem 0.75rem; margin: 0.5rem 0 }
.help dl div { display: contents }
.help dd { margin: 0 }
.help code { color: var(--foreground); white-space: nowrap }

/* A poster on the screen */

.easel { display: flex; flex-direction: column; gap: 1rem; padding: 1rem 1.5rem 1.5rem; background: var(--easel) }
.picker { display: flex; align-items: center; gap: 0.4rem }
.picker select { flex: 0 1 22rem; min-width: 0 }
.picker .count { margin-left: 0.4rem; white-space: nowrap }
.preview { position: relative; box-shadow: 0 1px 2px #0002, 0 10px 30px -8px #0004 }
.since { display: flex; flex-wrap: wrap; align-items: baseline; gap: 0.25rem 0.75rem }
.since p { margin: 0 }
.preview.incomplete > article { filter: grayscale(1); opacity: 0.55 }

.stamp {
  position: absolute;
  top: 40%;
  left: 50%;
  margin: 0;
  padding: 0.5rem 1rem;
  border: 3px solid;
  border-radius: 0.5rem;
  background: #fffe;
  color: #b3261e;
  font-weight: 700;
  text-align: center;
  transform: translateX(-50%) rotate(-4deg);
}

/* The stages */

.workshop aside { display: grid; gap: 1rem; grid-template-columns: minmax(0, 1fr) }
.stages { display: grid; gap: 0.5rem; margin: 0; padding: 0; list-style: none; counter-reset: stage }
.stages li { margin: 0 }

.stages button {
  display: grid;
  grid-template-columns: 2rem 1fr;
  gap: 0.1rem 0.75rem;
  width: 100%;
  padding: 0.85rem 1rem;
  border-radius: var(--radius);
  background: color-mix(in srgb, var(--background) 55%, transparent);
  text-align: left;
}

.stages button::before {
  counter-increment: stage;
  content: counter(stage);
  grid-row: 1 / 3;
  display: grid;
  place-items: center;
  height: 2rem;
  border-radius: 50%;
  box-shadow: inset 0 0 0 2px var(--primary-text);
  color: var(--primary-text);
  font-weight: 700;
}

.stages button:hover { background: var(--background) }
.stages [aria-pressed=true] { background: var(--background); box-shadow: 0 0 0 2px var(--primary) }
.stages [aria-pressed=true]::before { background: var(--primary); color: var(--primary-foreground); box-shadow: none }
.trips { max-width: 72rem; margin: 0 auto; padding: 1.5rem }
.trips h2 { margin-bottom: 1rem }
.stages span { color: var(--muted-foreground) }

@media screen and (width >= 960px) {
  .workshop.easel {
    display: grid;
    grid-template-columns: 25rem minmax(0, max(44rem, (100dvh - 11rem) * 1.42));
    justify-content: center;
    align-items: start;
    gap: 2rem;
    height: auto;
    padding: 1.5rem;
  }
}

/* The batch */

.batch { display: grid; gap: 1rem; grid-template-columns: minmax(0, 1fr); max-width: 72rem; margin: 0 auto; padding: 2rem 1.5rem }
.batch > header { display: flex; flex-wrap: wrap; align-items: center; justify-content: space-between; gap: 1rem }
.batch h2 { font-size: 1.6rem }
.batch > p { margin: 0; font-size: 0.875rem }
.list-controls { min-height: 2rem }

/* Paper */

@page poster { size: A4 landscape; margin: 0 }

@media screen {
  .for-printer { display: none }
}

@media print {
  .screen-only { display: none !important }
  .batch { padding: 0 }

  /* The look would print an open dialog in place of the page, and one is open during a batch. */
  body .for-printer { display: block !important; page: poster }
  .for-printer > article { width: 297mm }
  .for-printer > article + article { break-before: page }
  .for-printer > p { margin: 2cm }
}
