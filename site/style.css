@import "stet/look";
@palette { color: #c98a3c; gray: warm }

html, body { height: 100%; overflow: hidden; }
main { position: fixed; inset: 0; display: flex; flex-direction: column; }
.stage { position: relative; flex: 1; overflow: hidden; }
canvas { position: absolute; width: 100%; height: 100%; touch-action: none; cursor: crosshair; }

.place-name {
  position: absolute;
  translate: -50% -50%;
  font: italic 1em Georgia, serif;
  letter-spacing: 0.04em;
  white-space: nowrap;
  color: #fff8e8;
  padding: 0.05em 0.55em;
  border-radius: 1em;
  background: #1c1712a0;
  pointer-events: none;
  user-select: none;
}

.pen-name { translate: -50% 0; }

.waiting {
  position: absolute;
  translate: -50% -50%;
  aspect-ratio: 1;
  border: 2px dashed #fff3d0;
  border-radius: 50%;
  box-shadow: 0 0 0 1px #1c171280;
  pointer-events: none;
}

.dog-sign {
  position: absolute;
  padding: 0.15em 0.6em;
  border-radius: 1em;
  font: 0.9rem Georgia, serif;
  white-space: nowrap;
  color: #fff8e8;
  background: #17161a;
  pointer-events: none;
  user-select: none;
}

.waiting .dog-sign { top: calc(100% + 4px); color: #1c1712; background: #fff3d0; }
.waiting.low .dog-sign { top: auto; bottom: calc(100% + 4px); }

/* It has the dog's own colors, and goes over the advice. */
.marker { z-index: 1; display: flex; align-items: center; gap: 0.3em; border: 2px solid white; }
.marker-tweed { color: #17161a; background: #d98632; }
.marker i { display: flex; }

.advice {
  position: absolute;
  top: 0.5rem;
  align-self: center;
  max-width: calc(100% - 1rem);
  padding: 0.4rem 1.1rem;
  border-radius: 1.1rem;
  font: 1.05rem/1.35 Georgia, serif;
  text-align: center;
  color: #fff8e8;
  background: #1c1712d0;
  pointer-events: none;
}

.scoreboard {
  display: flex;
  align-items: center;
  gap: 1.25rem;
  height: 64px;
  padding: 0 1rem;
  white-space: nowrap;
  font-variant-numeric: tabular-nums;
  background: #1c1712;
}

.scoreboard h1 { font: italic 1.2rem Georgia, serif; color: #f0c987; }
.scoreboard p { margin: 0; font-size: 0.85rem; }
.scoreboard ul { display: flex; flex: 1; min-width: 0; margin: 0; padding: 0; }

.scoreboard li {
  display: flex;
  flex: 1;
  flex-direction: column;
  min-width: 0;
  margin: 0;
  padding: 0 0.7rem;
  line-height: 1.1;
  border-left: 1px solid #ffffff1c;
}

.scoreboard li small { font-size: 0.9em; line-height: inherit; }
.scoreboard li .rest { font-size: 0.85em; }
.scoreboard .swap { flex: none; width: 7.2em; padding-inline: 0; touch-action: none; }
.scoreboard em { font-style: normal; color: #f0c987; }

.dye {
  display: inline-block;
  width: 0.8em;
  height: 0.8em;
  margin-right: 0.4em;
  border-radius: 50%;
}

/* The count's margins and figures shrink on a narrow phone, so that all five columns fit. */
.reckoning { width: 38rem; padding: min(1.5rem, 4vw); }
.reckoning h2 { font: italic 1.6rem Georgia, serif; color: #f0c987; }
.reckoning :is(th, td) { padding-inline: min(0.3rem, 1.3vw); white-space: normal; }
.reckoning th { font-size: min(0.875em, 3.8vw); }
.reckoning td { font-size: min(1em, 4.2vw); }
.row-title { white-space: nowrap; }

/* The question about a new day has the same margins, and its answer that agrees is on the left. */
.confirm { padding: min(1.5rem, 4vw); }
.confirm-buttons { flex-direction: row-reverse; }

/* "Start a new day" keeps right of the window's middle and "Start again" keeps left of it, with
   more than a fingertip between them. So taps in one place can't press both, however the count is
   scrolled. A button's words wrap before its row does. */
.reckoning .row, .confirm-buttons {
  flex-wrap: nowrap;
  align-items: stretch;
  justify-content: space-between;
}

:is(.reckoning .row, .confirm-buttons) button {
  flex: 0 1 auto;
  padding-inline: 0.6em;
  line-height: 1.15;
  white-space: normal;
  overflow-wrap: anywhere;
}

.reckoning .new-day, .confirm-buttons .danger { max-width: calc(50% - 24px); }

/* The dog can be sent to the ground under a toast. */
.toasts { --toasts-inset: auto 1rem 9rem auto; }
.toasts, .toast { pointer-events: none; }
.toast button { pointer-events: auto; }

/* Over the count there's no bar to clear, and in a short window a toast would hide its buttons. */
dialog .toasts { --toasts-inset: auto 1rem 1rem auto; }

@media (max-width: 1270px) {
  .scoreboard { gap: 0.5rem; font-size: 0.8rem; }
  .scoreboard li { padding: 0 0.4rem; }
}

/* The farms' figures have little room to spare here, so the swap button takes two lines. */
@media (960px < width <= 1270px) {
  .scoreboard { padding: 0 0.5rem; }
  .scoreboard h1 { font-size: 1rem; }
  .scoreboard li { padding: 0 0.3rem; }

  .scoreboard .swap {
    width: 3.9em;
    padding: 0 0.2em;
    line-height: 1.1;
    white-space: normal;
    word-spacing: 2em;
  }
}

/* A narrow screen shows only each farm's name and how many are penned, with its color down the side. */
@media (max-width: 960px) {
  .scoreboard { flex-wrap: wrap; gap: 0 0.4rem; height: 92px; padding: 0 0.5rem; }
  .scoreboard hgroup { flex: 1; min-width: 0; }
  .scoreboard h1 { font-size: min(1.2rem, 5vw); }
  .scoreboard hgroup > * { overflow: hidden; text-overflow: ellipsis; }
  .scoreboard ul { flex-basis: 100%; order: 1; }

  .scoreboard li {
    position: relative;
    padding: 0 0 0 0.6em;
    border: none;
    font-size: min(0.8rem, 2.8vw);
    line-height: 1.3;
  }

  .scoreboard .dye {
    position: absolute;
    left: 0;
    width: 0.35em;
    height: 100%;
    border-radius: 0.2em;
  }

  .scoreboard .rest { position: absolute; clip-path: inset(50%); width: 1px; overflow: hidden; }
}
