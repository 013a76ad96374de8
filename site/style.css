@import "stet/look";

@palette { color: #b5d94e; gray: warm }

:root {
  --font-heading: "Iowan Old Style", "Palatino Linotype", Palatino, Georgia, serif;
  --cream: #fbf6df;
  /* The page's own accents. Two of them match a species' color, but don't have to. */
  --sap: #d7f25c;
  --amber: #ffac63;
  --shade: rgb(10 20 14 / 0.78);
  color-scheme: dark;
  background: #0b1810;
}

/* The thicket takes every touch, so a page that the browser had magnified couldn't be pinched back.
   Nothing lets it do so, though a finger still scrolls. */
*, ::backdrop { touch-action: pan-x pan-y }

/* The rows have fixed heights, so that the thicket never shifts when the words change. */
main {
  position: fixed;
  inset: 0;
  display: grid;
  grid-template: 76px minmax(0, 1fr) 104px / 100%;
  overflow: hidden;
  color: var(--cream);
  background: #0b1810;
  user-select: none;
}

main > header, main > footer, #clearing { position: relative; pointer-events: none }
main button { pointer-events: auto }

.thicket {
  position: absolute;
  inset: 0;
  width: 100%;
  height: 100%;
  cursor: crosshair;
  touch-action: none;
  outline-offset: -3px;
  animation: appear 0.9s;
  transition: opacity 0.35s;
}

.thicket.leaving { opacity: 0 }

@keyframes appear { from { opacity: 0 } }

/* The light falls on insects and leaves alike, so it gives nothing away. */
.sunlight {
  position: absolute;
  inset: 0;
  pointer-events: none;
  background:
    linear-gradient(rgb(6 14 9 / 0.82), rgb(6 14 9 / 0.45) 60px, transparent 130px, transparent calc(100% - 150px), rgb(6 14 9 / 0.6)),
    radial-gradient(ellipse at 48% 42%, transparent 58%, rgb(6 14 9 / 0.45)),
    linear-gradient(112deg, transparent 24%, rgb(255 250 214 / 0.1) 29%, transparent 35%, transparent 39%, rgb(255 250 214 / 0.13) 44%, transparent 52%, rgb(255 250 214 / 0.07) 60%, transparent 65%);
}

.pill {
  display: flex;
  align-items: center;
  gap: 2px;
  padding: 3px 8px;
  border-radius: 99px;
  background: var(--shade);
  box-shadow: 0 0 0 1px rgb(255 255 255 / 0.12);
  pointer-events: auto;
}

.pill button { border-radius: 99px; color: inherit; min-width: 40px; height: 40px }
.pill button[aria-disabled="true"] { opacity: 0.35 }
.pill button svg { width: 20px; height: 20px }

main > footer { display: grid; align-content: end; justify-items: center; gap: 8px; padding: 0 8px 12px }
.controls { display: flex; gap: 8px }
.controls[inert] { opacity: 0.35 }

.path-map { width: 150px; height: 44px; overflow: visible }
.path-map .stone { fill: rgb(251 246 223 / 0.3) }
.path-map .stone.start { fill: var(--sap) }
.path-map .drop line { stroke: var(--amber); stroke-width: 2px; stroke-linecap: round; vector-effect: non-scaling-stroke }
.path-map .drop text { fill: var(--amber); font-size: 13px; font-weight: 700; text-anchor: middle }
.path-map .searcher { fill: var(--cream); stroke: var(--cream); stroke-width: 2.4; stroke-linecap: round }

main > header { display: flex; align-items: center; gap: 8px; padding: 0 20px }
.place { margin-right: auto; min-width: 0; gap: 0; text-shadow: 0 1px 6px rgb(0 0 0 / 0.7) }
.place h1 { font-size: 1.5rem; font-weight: 500; font-style: italic; white-space: nowrap }
.place p { margin: 0; color: inherit; opacity: 0.85; font-size: 0.85rem; white-space: nowrap; overflow: hidden; text-overflow: ellipsis }

.tally { gap: 10px; height: 46px; padding: 0 18px 0 14px }
.tally p { margin: 0 }
.tally.waiting { visibility: hidden }
.silhouettes { display: flex; gap: 2px }
.remaining { font-weight: 600; white-space: nowrap }
.score { padding-left: 12px; border-left: 1px solid rgb(255 255 255 / 0.22); font-variant-numeric: tabular-nums; white-space: nowrap }
.score b { font-weight: 600 }
.score .worth { color: var(--sap) }
.silhouette { width: 32px; height: 32px; fill: rgb(251 246 223 / 0.42); transition: fill 0.7s }
.silhouette.found { fill: var(--true-color) }

.advice { margin: 0; padding: 3px 14px; border-radius: 99px; background: var(--shade); font-size: 0.9rem; text-align: center }

/* Its one cell has a fixed size, so that a card that's too tall can't push another out of it. */
#clearing { display: grid; grid-template: 100% / 100%; padding: 0 12px; container-type: size }
#clearing > * { grid-area: 1 / 1 }

.caption, .farewell {
  border-radius: 18px;
  background: var(--shade);
  box-shadow: 0 0 0 1px rgb(255 255 255 / 0.12), 0 12px 40px rgb(0 0 0 / 0.35);
  animation: appear 0.9s;
}

.caption h2, .farewell h2 { margin: 0; font-family: var(--font-heading); font-weight: 500; line-height: 1.2 }

.lost-walk {
  place-self: start center;
  margin: 4px 0 0;
  padding: 8px 16px;
  border-radius: 12px;
  color: #33291a;
  background: var(--cream);
  font-size: 1rem;
  text-align: center;
  text-wrap: balance;
}

/* The opening caption. Each window gets just one of five layouts, by whether it's turned and by the
   size of its clearing. A turned window's has more words, so it gives things up sooner.

   Window      Clearing's height                           Layout
   not turned  over 175px                                  full
               up to 175px                                 words only
   turned      over 270px, or 345px if up to 400px wide    full
               in between                                  small words
               up to 125px, or 175px if up to 500px wide   fewest words */
.caption { place-self: end center; grid-template-columns: auto 1fr; align-items: center; max-width: 38rem }
.caption p { margin: 0 }
.caption b { color: var(--sap); font-weight: 600 }
.caption .looking { color: var(--amber); font-weight: 600 }
.caption .silhouette { fill: var(--sap); animation: rock 1.3s ease-in-out infinite alternate }

@keyframes rock { from { rotate: -6deg } to { rotate: 6deg } }

/* A full layout has its picture beside all of the words, or on a phone beside just the heading. */
@media (width > 720px) {
  .caption { --full-heading: 1.7rem; --full-padding: 18px 26px 20px 18px; gap: 4px 18px }
  .caption .silhouette { width: 84px; height: 84px }
  .caption:not(.turned) .silhouette { grid-row: span 2 }
  .caption.turned .silhouette { grid-row: span 3 }
}

@media (width <= 720px) {
  .caption { --full-heading: 1.35rem; --full-padding: 14px 16px; gap: 6px 12px }
  .caption .silhouette { width: 56px; height: 56px }
  .caption p { grid-column: span 2 }
}

/* Not turned, and full. */
@container (height > 175px) {
  .caption:not(.turned) { display: grid; margin-bottom: 12px; padding: var(--full-padding) }
  .caption:not(.turned) h2 { font-size: var(--full-heading) }
}

/* Not turned, with words only. */
@container (height <= 175px) {
  .caption:not(.turned) { margin-bottom: 4px; padding: 10px 16px }
  .caption:not(.turned) h2 { font-size: var(--full-heading) }
  .caption:not(.turned) .silhouette { display: none }
}

/* Turned, and full. */
@container (height > 345px) or ((height > 270px) and (width > 400px)) {
  .caption.turned { display: grid; margin-bottom: 12px; padding: var(--full-padding) }
  .caption.turned h2 { font-size: var(--full-heading) }
  .caption.turned p { font-size: 0.9rem; line-height: 1.35 }
}

/* Turned, with small words. */
@container ((270px < height <= 345px) and (width <= 400px)) or (175px < height <= 270px) or ((125px < height <= 175px) and (width > 500px)) {
  .caption.turned { margin-bottom: 2px; padding: 5px 12px }
  .caption.turned h2 { font-size: 1.2rem }
  .caption.turned p { font-size: 0.8rem; line-height: 1.25 }
  .caption.turned .silhouette { display: none }
}

/* Turned, with the fewest words: the heading, and how to look around. */
@container (height <= 125px) or ((height <= 175px) and (width <= 500px)) {
  .caption.turned { margin-bottom: 2px; padding: 3px 12px }
  .caption.turned h2 { font-size: 1rem }
  .caption.turned p { font-size: 0.8rem; line-height: 1.2 }
  .caption.turned :is(.silhouette, .looking ~ p) { display: none }
}

/* A low clearing hasn't room for both the notice and the caption. */
@container (height <= 210px) { .lost-walk ~ .caption:not(.turned) { display: none } }
@container (height <= 220px) { .lost-walk ~ .caption.turned { display: none } }

.farewell { z-index: 1; place-self: end center; display: flex; flex-wrap: wrap; justify-content: center; align-items: center; gap: 10px 24px; margin-bottom: 4px; padding: 14px 22px }
.farewell h2 { font-size: 1.3rem }
.farewell p { color: inherit; opacity: 0.85 }
.farewell hgroup { display: grid; grid-template-columns: auto auto; align-items: baseline; justify-content: space-between; gap: 2px 18px }
.farewell .result { color: var(--sap); font-size: 1.05rem; font-weight: 600; opacity: 1 }
.farewell .onward { grid-column: 1 / -1 }
.ways-on { display: flex; justify-content: center; gap: 8px }

/* The seventh thicket's card has the walk's scores too, each under its thicket's number. */
.farewell.ends-walk { display: grid; justify-items: center; gap: 10px; background: rgb(10 20 14 / 0.9) }
.walk-total { display: flex; flex-wrap: wrap; justify-content: center; align-items: center; gap: 8px 14px; max-width: 24rem }
.walk-total p { margin: 0; opacity: 1 }
.walk-total ol { display: flex; justify-content: center; gap: 4px; width: 100%; margin: 0; padding: 0; list-style: none; counter-reset: thicket }
.walk-total li { flex: 0 1 44px; margin: 0; padding: 3px 0; border-radius: 8px; background: rgb(251 246 223 / 0.12); font-size: 1.1rem; font-weight: 600; line-height: 1.2; text-align: center }
.walk-total li::before { display: block; content: counter(thicket) / "Thicket " counter(thicket) ": "; counter-increment: thicket; font-size: 0.8rem; font-weight: 400; opacity: 0.75 }
.walk-total .total { font-family: var(--font-heading); font-size: 1.4rem; line-height: 1.2 }
.walk-total .best.new { padding: 1px 12px; border-radius: 99px; color: #1c2a08; background: var(--sap); font-weight: 700 }

/* In a low clearing it's laid out in three short rows. */
@container (max-height: 250px) and (min-width: 500px) {
  .farewell.ends-walk { gap: 4px; margin: 0; padding: 5px 14px }
  .farewell.ends-walk hgroup { grid-template-columns: auto auto }
  .walk-total { flex-wrap: nowrap; gap: 10px; max-width: none; white-space: nowrap }
  .walk-total ol { gap: 3px; width: auto }
  .walk-total li { flex: none; width: 28px; padding: 1px 0; font-size: 1rem }
  .walk-total .total { font-size: 1.2rem }
}

.aim {
  position: absolute;
  width: 34px;
  height: 34px;
  translate: -50% -50%;
  border: 3px solid var(--cream);
  border-radius: 50%;
  box-shadow: 0 0 0 2px rgb(0 0 0 / 0.6), inset 0 0 0 2px rgb(0 0 0 / 0.6);
  pointer-events: none;
}

.hint-ring {
  position: absolute;
  aspect-ratio: 1;
  translate: -50% -50%;
  border: 3px dashed var(--cream);
  border-radius: 50%;
  box-shadow: 0 0 0 200vmax rgb(6 14 9 / 0.35);
  pointer-events: none;
  animation: appear 0.6s;
}

.ripple {
  position: absolute;
  width: 56px;
  height: 56px;
  translate: -50% -50%;
  border: 2px solid var(--cream);
  border-radius: 50%;
  opacity: 0;
  pointer-events: none;
  animation: spread 0.5s ease-out;
}

.ripple.find { width: 260px; height: 260px; border: 4px solid var(--sap); animation-duration: 0.9s }

@keyframes spread { from { scale: 0.2; opacity: 1 } }

.help { width: min(36rem, 100vw - 24px); max-width: none }
.help h2 { font-family: var(--font-heading); font-size: 1.6rem; font-style: italic; font-weight: 500; outline: none }
.help h3 { font-family: var(--font-heading); font-size: 1.3rem; font-style: italic; font-weight: 500 }
.gestures { display: grid; grid-template-columns: auto 1fr; gap: 6px 20px }
.gestures dt { font-weight: 600 }
.gestures dd { margin: 0 }

/* The sketchbook, and the card that shows a new sketch. */
.sketchbook, .fresh-sketch {
  color: #33291a;
  background: radial-gradient(#e2d5b2 1px, transparent 1.4px) 0 0 / 22px 22px, #f5ecd5;
}

.sketchbook {
  width: min(1180px, 100vw - 24px);
  max-width: none;
  height: min(760px, 100dvh - 32px);
  max-height: none;
  padding: 22px 32px 16px;
  border-left: 14px solid #6b4a2b;
  border-radius: 6px 16px 16px 6px;
  overflow: hidden;
  user-select: text;
}

.sketchbook[open] { display: grid; grid-template-rows: auto minmax(0, 1fr) auto; gap: 10px }
.sketchbook > * { margin: 0 }
.sketchbook h2, .sketchbook h3, .fresh-sketch h3, .plates figcaption { margin: 0; font-family: var(--font-heading) }
.sketchbook h2 { font-size: 1.8rem; font-style: italic; font-weight: 500 }
.book-bar { display: flex; align-items: center; gap: 4px }
.book-bar > :first-child { margin-right: auto }
.book-scores { padding-right: 16px; text-align: right }
.book-scores p { margin: 0 }
.book-scores .result { font-size: 1.1rem; font-weight: 700 }

.sketches {
  display: grid;
  grid-template-columns: repeat(auto-fill, minmax(min(290px, 100%), 1fr));
  align-content: start;
  gap: 22px 36px;
  padding: 12px 6px;
  overflow-y: auto;
}

/* Four sketches or fewer are drawn larger, in two columns. */
.sketches:not(:has(> :nth-child(5))) { grid-template-columns: repeat(auto-fill, min(380px, 100%)); justify-content: space-evenly; row-gap: 14px }

.sketch { position: relative; display: grid; align-content: start; gap: 2px }
.sketch > * { margin: 0 }
.sketch h3 { font-size: 1.15rem }
.sketch h3 i { font-size: 0.85rem; font-weight: 400; white-space: nowrap }
.sketch p { font-size: 0.85rem; line-height: 1.35 }
.sketch .lore { color: #6d5f45; font-style: italic }

.sketch.blank { place-content: center; justify-items: center; min-height: 210px; border: 2px dashed #cdbd97; border-radius: 10px; color: #6d5f45 }
.sketch.blank .silhouette { width: 96px; height: 96px; fill: #d9cba6 }

.plates { display: grid; grid-template-columns: 1fr 1fr; gap: 10px }
.plates figure { position: relative; display: block; margin: 0; padding: 5px 5px 0; background: #fffcf2; box-shadow: 0 1px 5px rgb(60 40 10 / 0.35) }
.plates canvas { display: block; width: 100%; height: auto }
.plates figcaption { padding: 1px 0 3px; color: inherit; font-size: 0.85rem; font-style: italic; text-align: center }
.sketch .plates { margin-bottom: 8px }
.hidden-plate { rotate: -1.5deg }
.exposed-plate { rotate: 1.2deg }

.tracing { position: absolute; top: 5px; left: 5px; width: calc(100% - 10px); height: auto; opacity: 0; transition: opacity 0.3s }
.tracing path { fill: rgb(255 255 255 / 0.16); stroke: #fffcf2; stroke-width: 3; stroke-linejoin: round }
.traced .tracing, .hidden-plate:hover .tracing { opacity: 1 }

/* A find's points are on a strip of tape that holds its two pictures down. */
.sketch .points, .fresh-sketch .points {
  position: absolute;
  left: 50%;
  translate: -50%;
  rotate: -2deg;
  margin: 0;
  padding: 0 12px;
  background: var(--sap);
  box-shadow: 0 1px 3px rgb(60 40 10 / 0.4);
  font-size: 0.9rem;
  font-weight: 700;
  line-height: 21px;
  white-space: nowrap;
}

.sketch .points { top: -9px }
.fresh-sketch .points { top: 4px }

.fresh-sketch {
  position: relative;
  place-self: start end;
  /* It's about 54px taller than half its width, and has to fit a low clearing. */
  width: clamp(150px, 2 * (100cqh - 54px), min(340px, 62vw));
  margin: 0 8px;
  padding: 14px 14px 10px;
  border-radius: 8px;
  box-shadow: 0 12px 40px rgb(0 0 0 / 0.5);
  text-align: center;
  animation: drop-in 0.5s ease-out;
}

.fresh-sketch.on-left { justify-self: start }
.fresh-sketch h3 { margin-top: 8px; font-size: 1.1rem }

@keyframes drop-in { from { opacity: 0; translate: 0 -24px; rotate: 3deg } }

/* Where the top bar is short of width, the score goes under the count. */
@media (max-width: 1000px) {
  .tally { display: grid; grid-template-columns: auto auto; place-content: center; place-items: center; gap: 0 8px; padding: 0 18px }
  .tally .silhouette { width: 22px; height: 22px }
  .tally p { line-height: 1.25 }
  .score { grid-column: span 2; padding: 0; border: 0 }
}

/* On a phone, the header has two rows and the controls are closer together. */
@media (max-width: 720px) {
  main { grid-template-rows: 104px minmax(0, 1fr) 100px }
  main > header { display: grid; grid-template-columns: minmax(0, 1fr) auto; align-content: center; gap: 4px 8px; padding: 0 12px }
  .place { margin: 0 }
  .place h1 { font-size: 1.25rem }
  .tally { order: 1; grid-column: span 2; justify-self: center }
  .pill { gap: 0; padding: 2px 4px }
  .pill.tally { gap: 0 8px; padding: 0 16px }
  .pill button { min-width: 36px; width: 36px }
  .path-map { width: clamp(64px, 100vw - 256px, 150px) }
  .controls { gap: 6px }
  .advice { font-size: 0.8rem; white-space: nowrap }
  .farewell { text-align: center }
  .farewell hgroup { grid-template-columns: auto }
  .sketchbook { padding: 14px 12px 10px; border-left-width: 8px }
  .sketchbook h2 { font-size: 1.25rem }
  .book-bar:first-child { flex-wrap: wrap }
  .book-bar hgroup { flex: 1 }
  .book-scores { order: 1; display: flex; flex-wrap: wrap; justify-content: space-between; align-items: baseline; gap: 0 16px; width: 100%; padding: 0; text-align: left }
  .gestures { grid-template-columns: 7rem 1fr }
}

/* The map shrinks on a narrow phone, and its numbers mustn't. */
@media (max-width: 365px) {
  .path-map .drop text { font-size: 24px }
}

/* A phone on its side has little height to spare. */
@media (max-height: 480px) and (min-width: 721px) {
  main { grid-template-rows: 54px minmax(0, 1fr) 58px }
  main > footer { display: flex; align-items: center; justify-content: space-between; padding: 0 20px }
  .fresh-sketch { max-width: 240px }
}

/* A small one has room for the header in one row, but not for the footer. */
@media (max-height: 480px) and (min-width: 560px) and (max-width: 720px) {
  main { grid-template-rows: 54px minmax(0, 1fr) 96px }
  main > header { grid-template-columns: minmax(0, 1fr) auto auto }
  .tally { order: 0; grid-column: auto }
  .farewell .onward { display: none }
  .fresh-sketch { max-width: 190px }
}

@media (prefers-reduced-motion: reduce) {
  .thicket, .caption, .caption .silhouette, .farewell, .fresh-sketch, .hint-ring { animation: none }
}
