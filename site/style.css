@import "stet/look";

@palette { color: #0b72b8; gray: warm }

:root {
  --ink: #47202b;
  --paper: #fff9ee;
  --gold: #ffc233;
  --edge: 3px solid var(--ink);
  --radius: 14px;
  --font-size: 16px;
  --font-sans: ui-rounded, "Trebuchet MS", system-ui, sans-serif;
  --font-heading: var(--font-sans);
}

canvas { position: absolute; inset: 0; z-index: -1; width: 100%; height: 100% }

/* On a tall screen everything is in one column, and the head takes the room that's left. */
.game {
  position: relative;
  isolation: isolate;
  display: grid;
  grid-template:
    "title title menu menu" auto
    "score score score score" auto
    "stage stage stage stage" minmax(13rem, 1fr)
    "message message message message" auto
    "left tools tools right" auto / 4.75rem minmax(0, 1fr) 3.9rem 4.75rem;
  gap: 0.6rem 0.35rem;
  min-height: 100dvh;
  padding: 0.75rem;
  color: var(--ink);
  outline: none;
}

.game > header { grid-area: title; min-width: 0 }
.game h1, .game h2, .game p { margin: 0 }
.game h1 { font-size: 0.7rem; font-weight: 800; letter-spacing: 0.06em; text-transform: uppercase }
.game > header h2 { font-size: 1.1rem; font-weight: 800; line-height: 1.15 }
.game > header h2, .ear-list .name, .confirm h2 { white-space: pre-wrap; overflow-wrap: anywhere }

.stage {
  grid-area: stage;
  margin: -0.6rem -0.75rem;
  cursor: grab;
  touch-action: pinch-zoom;
  user-select: none;
}
.stage:active { cursor: grabbing }

.score, .message {
  border: var(--edge);
  border-radius: var(--radius);
  background: var(--paper);
  box-shadow: 0 4px 0 #47202b40;
}

.score { grid-area: score; display: flex; margin: 0; overflow: hidden }
.score > div { flex: auto; padding: 0.3rem 0.4rem; text-align: center }
.score .water { background: #d6f2ff; color: #0b4f85 }
.score dt { color: inherit; font-size: 0.75rem; font-weight: 700 }
.score dd { margin: 0; font-size: 1.5rem; font-weight: 800; line-height: 1.1 }

/* Its height allows for the longest message in play, so that the head doesn't jump between tips. */
.message {
  grid-area: message;
  display: flex;
  align-items: center;
  justify-content: space-between;
  gap: 0.6rem;
  min-height: 6rem;
  padding: 0.4rem 0.75rem;
  font-size: 0.9rem;
  line-height: 1.3;
}

.message.lost { background: #ffe0e8 }
.message.won { background: #e7fbd9 }
.message h3 { margin: 0; font-size: 1.1em; font-weight: 800 }
.game .next {
  flex: none;
  width: 6rem;
  padding: 0.4rem;
  background: #a6f56b;
  white-space: normal;
  line-height: 1.15;
}

.game .next.back { background: var(--paper) }
.steps { display: grid; gap: 0.5rem }
.steps:empty { display: none }

.stars { display: inline-flex; vertical-align: -0.15em }
.stars svg {
  display: block;
  width: 1.1em;
  height: 1.1em;
  fill: white;
  stroke: #b3a5aa;
  stroke-width: 2;
}
.stars .earned svg { fill: var(--gold); stroke: var(--ink) }
.won .earned { animation: pop 0.45s backwards }
.won .earned:nth-child(2) { animation-delay: 0.2s }
.won .earned:nth-child(3) { animation-delay: 0.4s }
@keyframes pop { from { scale: 0 } 60% { scale: 1.5 } }

.game button {
  height: auto;
  min-height: 2.75rem;
  border: var(--edge);
  border-radius: var(--radius);
  background: var(--paper);
  box-shadow: 0 4px 0 var(--ink);
  color: var(--ink);
  font-weight: 800;
  touch-action: manipulation;
}

.game button:hover:enabled { filter: brightness(1.05) }
.game button:active:enabled { translate: 0 3px; box-shadow: 0 1px 0 var(--ink) }
.game button:focus-visible { outline: 3px solid var(--ink); outline-offset: 3px }
.game button:disabled {
  opacity: 1;
  border-color: #8d7f86;
  background: #dfe6e8;
  box-shadow: none;
  color: #8d7f86;
}

.game .tip { flex-direction: column; gap: 0.1rem; padding: 0.5rem 0; font-size: 0.8rem }
.game .tip:enabled { background: var(--gold) }
.tip svg { width: 2rem; height: 2rem; stroke-width: 2.75 }
.game .tip.hinted { background: #a6f56b; animation: nudge 0.6s infinite alternate }
@keyframes nudge { to { scale: 1.07 } }
.tip-left { grid-area: left }
.tip-right { grid-area: right }

.tools { grid-area: tools; display: flex; align-items: end; justify-content: center; gap: 0.35rem }
.tools button {
  flex: 0 1 4.5rem;
  flex-direction: column;
  gap: 0.1rem;
  min-width: min-content;
  padding: 0.45rem 0;
  font-size: 0.68rem;
}
.tools svg { width: 1.3rem; height: 1.3rem }

.menu { grid-area: menu; display: flex; align-items: start; justify-content: end; gap: 0.35rem }
.menu button, dialog header button { min-width: 2.75rem; padding: 0 0.55rem }
.menu span { display: none }
.menu svg { width: 1.2rem; height: 1.2rem }

dialog { border: var(--edge); border-radius: 20px; background: var(--paper); color: var(--ink) }
dialog header { display: flex; align-items: start; justify-content: space-between; gap: 1rem }
dialog h2 { font-size: 1.5rem; font-weight: 800 }
dialog ol, dialog ul {
  display: grid;
  gap: 0.8rem;
  margin: 1rem 0 0.5rem;
  padding: 0;
  list-style: none;
}

/* The header stays put, and a card that's scrolled to stops short of it. */
.ear-list {
  width: min(62rem, 100% - 1.5rem);
  max-width: none;
  padding: 0 1.5rem 1.5rem;
  scroll-padding-top: 6rem;
}
.ear-list > header {
  position: sticky;
  top: 0;
  z-index: 1;
  margin: 0 -1.5rem;
  padding: 1rem 1.5rem 0.5rem;
  background: var(--paper);
}
.ear-list ol, .ear-list ul { grid-template-columns: repeat(auto-fill, minmax(8.2rem, 1fr)) }
.ear-list li { display: grid; margin: 0 }
.game .choice {
  flex-direction: column;
  gap: 0.15rem;
  padding: 0.6rem 0.2rem;
  background: white;
  white-space: normal;
}
.game .choice[aria-current="true"] { background: #ffeab0 }
.ear-list .name { font-size: 0.8rem; line-height: 1.15 }
.ear-list small { font-size: 0.75rem; font-weight: 500 }
.ear-list .thumbnail {
  width: 5rem;
  height: 5rem;
  border-radius: 50%;
  background: #f7b195;
  fill: #6d2440;
}

.my-ears { margin-top: 1.5rem; outline: none }
.my-ears header { flex-wrap: wrap; align-items: center; justify-content: start; gap: 0.5rem; margin-bottom: 0.8rem }
.my-ears header button { flex: 0 1 auto; gap: 0.3rem; padding: 0 0.4rem; font-size: 0.8rem }
.my-ears h3 { flex: 1 0 12rem; margin: 0; font-size: 1.25rem; font-weight: 800 }
.my-ears li { grid-template: 1fr auto / minmax(0, 1fr); gap: 0.5rem }
.my-ears .actions { display: flex; gap: 0.25rem }
.my-ears .actions button { flex: 1; padding: 0 }
.game button.danger { background: #ffb3c7 }

/* At the bottom, a toast would cover the buttons. */
.toasts { --toasts-inset: 4rem 0.75rem auto auto }
.toast { border: var(--edge); background: var(--paper); color: var(--ink) }
.game .toast button { min-width: 2.75rem }
.by-hand textarea { margin-bottom: 0.8rem; word-break: break-all }

.help { width: min(36rem, 100% - 1.5rem); max-width: none }
.help li { display: flex; align-items: center; gap: 0.8rem; margin: 0 }
.help h3 { margin: 1rem 0 0.4rem }
.token {
  display: grid;
  flex: none;
  place-items: center;
  width: 2.6rem;
  height: 2.6rem;
  border: var(--edge);
  border-radius: 50%;
  font-size: 1.25rem;
  font-weight: 800;
}
.token.water { background: #2bb3f0 }
.token.flap { background: var(--gold) }
.token.flap.upright { border-radius: 4px; background: #cfd6e4 }
.token.ridge { background: #a6f56b }
.token.spot { background: #ff5fa2 }

/* The workshop puts the board first. On a tall screen, the giant is further down. */
.game.workshop {
  grid-template:
    "title menu" auto
    "board board" auto
    "verdict verdict" auto
    "toolbox toolbox" auto
    "deeds deeds" auto
    "stage stage" minmax(19rem, 1fr) / minmax(0, 1fr) auto;
  gap: 0.45rem;
  padding-top: 0.4rem;
}
.workshop > header { position: absolute; clip-path: inset(50%) }
.workshop .stage { margin-block: 0 -0.75rem; cursor: auto; touch-action: auto }

.naming { grid-area: title; gap: 0; font-size: 0.7rem; font-weight: 800; line-height: 1.2 }
.naming .refused { color: #a3002b }
.naming input, .toolbox select {
  min-width: 0;
  border: var(--edge);
  border-radius: 10px;
  background-color: white;
  font-size: 1rem;
  font-weight: 800;
}

.board {
  grid-area: board;
  position: relative;
  isolation: isolate;
  place-self: center;
  width: min(100%, max(100dvh - 19.5rem, 17rem));
  aspect-ratio: 1;
  overflow: hidden;
  border-radius: var(--radius);
  background: #f7b195;
  box-shadow: 0 0 0 3px var(--ink);
}
.board svg { display: block; width: 100%; height: 100%; cursor: crosshair; touch-action: none; user-select: none }
.board .drop { fill: #c9f3ff; stroke: #0b5a96; stroke-width: 0.03 }
.board .cursor { display: none; fill: none; stroke: #0b72b8; stroke-width: 0.08; filter: drop-shadow(0 0 0.04px white) }
.board:focus-visible { outline: 3px solid var(--ink); outline-offset: 5px }
.board:focus-visible .cursor { display: inline }
.by-keys, .board:focus-visible ~ * .by-pointer { display: none }
.board:focus-visible ~ * .by-keys { display: block }
.board .flaw { fill: none; stroke: #ff1744; stroke-width: 0.13; filter: drop-shadow(0 0 0.04px white) }

.verdict {
  grid-area: verdict;
  display: grid;
  place-items: center;
  min-height: 2.9rem;
  padding: 0.1rem 0.6rem;
  border: var(--edge);
  border-radius: var(--radius);
  background: var(--paper);
  font-size: 0.85rem;
  line-height: 1.2;
  text-align: center;
}
.verdict.wrong { background: #ffe0e8 }
.verdict.passes { background: #e7fbd9; font-size: 1.3rem }

.toolbox {
  grid-area: toolbox;
  display: grid;
  grid-template-columns: repeat(5, minmax(0, 1fr));
  align-content: start;
  gap: 0.4rem 0.2rem;
}
.game .toolbox button { flex-direction: column; gap: 0.1rem; padding: 0; font-size: 0.66rem }
.game .toolbox [aria-pressed="true"] { background: var(--gold) }
.toolbox select { height: 100%; padding: 0; background-image: none; font-size: 0.7rem; appearance: auto }
.toolbox p {
  grid-column: 1 / -1;
  border-radius: 8px;
  background: #fff9eed9;
  font-size: 0.75rem;
  text-align: center;
}
.swatch { width: 1rem; height: 1rem; border: 2px solid var(--ink); border-radius: 30% }
.tool-canal .swatch { background: #6d2440 }
.tool-drop .swatch { border-radius: 0 50% 50%; background: #2bb3f0; rotate: 45deg }
.tool-ridge .swatch { background: #a6f56b }
.tool-spot .swatch { border-radius: 50%; background: #ff5fa2 }
.tool-flesh .swatch { background: #f7b195 }
.tool-passage .swatch { width: 1.6rem; background: #6d2440 }
.tool-wall .swatch { width: 1.6rem; background: linear-gradient(90deg, #6d2440 35%, #fbbfa3 0 65%, #6d2440 0) }
.tool-flap .swatch { border-radius: 50%; background: var(--gold) }
.tool-way_out .swatch { width: 1.6rem; background: linear-gradient(90deg, #6d2440, #fff2c4) }

.deeds { grid-area: deeds; display: flex; flex-wrap: wrap; gap: 0.6rem 0.35rem }
.deeds button { flex: auto; gap: 0.3rem; padding: 0 0.4rem; font-size: 0.85rem }
.game .go:enabled { background: #a6f56b }

/* On a wide screen the head has the whole height, with the words and buttons on either side. */
@media (min-aspect-ratio: 5/4) and (min-width: 40rem) {
  .game {
    grid-template:
      "title stage menu" auto
      "score stage tools" auto
      "message stage tools" 1fr
      "left stage right" auto / clamp(13rem, 21vw, 22rem) minmax(0, 1fr) clamp(12rem, 21vw, 22rem);
    gap: 2vh 0;
    padding: 3vh 2vw;
  }

  .game h1 { font-size: clamp(0.7rem, 1.3vw, 1.1rem) }
  .game > header h2 { font-size: clamp(1.1rem, 1.9vw, 1.8rem) }
  .menu span { display: inline }
  .stage { margin: -3vh 0 }
  .message {
    flex-direction: column;
    align-items: stretch;
    align-self: start;
    min-height: 0;
    padding: 1.8vh 0.9rem;
    font-size: clamp(0.85rem, 2.1vh, 1.1rem);
  }
  .message .stars { display: flex; margin-block: 0.4vh; font-size: clamp(1rem, 4.5vh, 2.2rem) }
  .game .next { width: auto }
  .game .tip {
    width: clamp(6rem, 18vh, 10rem);
    padding: 1.8vh 0;
    font-size: clamp(0.95rem, 2.4vh, 1.25rem);
  }
  .tip svg { width: clamp(1.5rem, 7vh, 3.5rem); height: auto }
  .tip-left { justify-self: end }
  .tip-right { justify-self: start }
  .tools { flex-direction: column; justify-content: start; gap: min(0.7rem, 1.8vh) }
  .tools button { flex: none; flex-direction: row; gap: 0.5rem; width: 9rem; font-size: 1rem }

  .game.workshop {
    grid-template:
      "title board menu" auto
      "verdict board toolbox" auto
      "stage board toolbox" 1fr
      "stage board deeds" auto / minmax(9rem, 1fr) minmax(0, 86dvh) minmax(12.5rem, 1fr);
    gap: 2vh 1.5vw;
    padding: 3vh 1.5vw;
  }

  .workshop .stage { margin: 0 0 -3vh }
  .board { align-self: start; width: 100% }
  .verdict { min-height: 5rem; font-size: clamp(0.85rem, 2.1vh, 1.1rem) }
  .toolbox { grid-template-columns: repeat(3, minmax(0, 1fr)); gap: 1.6vh 0.35rem }
  .game .toolbox button { padding: 1vh 0; font-size: clamp(0.66rem, 1vw, 1rem) }
  .toolbox select { grid-column: 1 / -1; height: 2.2rem; padding-inline: 0.6rem; font-size: 1rem }
  .toolbox p { padding: 0.5vh; font-size: clamp(0.75rem, 2vh, 1rem) }
}

/* On a phone that's on its side, the workshop's buttons have to stay in one row. */
@media (min-width: 40rem) and (max-height: 28rem) {
  .deeds svg { display: none }
  .deeds button { padding: 0 0.2rem; font-size: 0.75rem }
  .game.workshop .toolbox { row-gap: 0.3rem }
  .game.workshop .toolbox button { min-height: 2.4rem; padding: 0 }
}

@media (prefers-reduced-motion: reduce) {
  .game .tip.hinted, .won .earned { animation: none }
}
