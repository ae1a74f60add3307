@import "stet/look";

@palette { color: #f2b544; gray: warm }

:root {
  --font-heading: "Iowan Old Style", "Palatino Linotype", Palatino, Georgia, serif;
  --cream: #fbf3df;
  --gold: #ffc84a;
}

body { margin: 0; overflow: hidden; background: #0c1c1c }
main { position: fixed; inset: 0; color: var(--cream) }

#stage { position: absolute; width: 100%; height: 100%; outline: none }

.holdable {
  pointer-events: auto;
  cursor: pointer;
  touch-action: none;
  -webkit-tap-highlight-color: transparent;
  -webkit-touch-callout: none;

  &.zoomed { touch-action: auto }
}

/* These lie over the forest, and a press goes through them to it. */
.title, .hud { position: absolute; inset-inline: 0; pointer-events: none }
#stage, .title, .hud { -webkit-user-select: none; user-select: none }

/* A press goes through a tooltip too, to a tool, a face or the forest. */
.floating-panel { pointer-events: none }

.title {
  top: 0;
  padding: 1.1rem 1rem 5rem;
  text-align: center;
  background: linear-gradient(#06202866, #06202847 40%, #06202814 80%, transparent);
  text-shadow: 0 1px 6px #06151780;

  h1, h2, p { margin: 0; color: inherit }
  h1 { font: 600 0.72rem var(--font-sans); letter-spacing: 0.24em; text-transform: uppercase }
  h2 { font: 400 clamp(1.4rem, 4.6vmin, 2.2rem) / 1.35 var(--font-heading) }
  small { font: 0.8rem var(--font-sans); color: inherit; white-space: nowrap }
  p { font-size: 0.95rem; text-wrap: balance }

  @media (height <= 30rem) {
    padding: 0.4rem 1rem 1.5rem;

    h1 { display: none }
    p { font-size: 0.8rem }
  }
}

/* The layouts at the end of this file place what's in it. */
.hud {
  bottom: 0;
  display: grid;
  align-items: end;
  column-gap: 1rem;
  padding-block: 2rem max(0.9rem, env(safe-area-inset-bottom));
  background: linear-gradient(transparent, #061517b8 45%, #061517ee);

  p { margin: 0 }
  .roster { grid-area: faces }
  .coach { grid-area: coach }

  /* A press between two tools is meant for one of them, and mustn't be a hold. */
  nav { grid-area: tools; gap: 0.3rem; pointer-events: auto }

  button {
    pointer-events: auto;
    color: var(--cream);
    background: #ffffff14;
    border: 0;
    border-radius: 2rem;

    &:hover { background: #ffffff33 }
  }

  @media (height <= 30rem) { padding-block: 1.5rem 0.4rem }
}

.advice {
  font: clamp(1.05rem, 3.2vmin, 1.45rem) / 1.25 var(--font-heading);
  text-align: center;
  text-wrap: balance;
  text-shadow: 0 1px 8px #061517;
}

.gauge {
  width: min(22rem, 100%);
  margin: 0.6rem auto 0;

  .track { position: relative; height: 6px; border-radius: 3px; background: #ffffff2b }
  .level { height: 100%; border-radius: 3px; background: #b9c6bf; transition: width 0.15s linear }
  &.enough .level { background: var(--gold); box-shadow: 0 0 10px #ffc84a90 }
  .mark { position: absolute; top: -4px; width: 2px; height: 26px; background: var(--cream) }
  p { display: flex; align-items: start; min-height: 1.3rem }
  span { padding: 3px 0 0 8px; font-size: 0.72rem }
}

.face { display: block; width: 100% }

.roster {
  ul { display: flex; align-items: end; gap: 0.45rem; margin: 0 0 0.4rem; padding: 0 }
  p { font-size: 0.85rem; white-space: nowrap }

  /* Each gibbon is a little face, as large as it is. */
  li {
    list-style: none;
    width: calc(var(--size) * min(1.75rem, 7vw));
    aspect-ratio: 1;
    margin: 0;
    border-radius: 50%;
    box-shadow: 0 0 0 1px #ffffff55;
    transition: translate 0.3s, opacity 0.3s, box-shadow 0.3s;
  }

  .is-up { translate: 0 -0.4rem; box-shadow: 0 0 0 2px var(--cream) }
  .is-climbing { opacity: 0.35 }
  .is-across { box-shadow: 0 0 0 2px var(--gold), 0 0 10px var(--gold) }
}

.reopen { display: block; margin: 0.3rem auto 0 }

dialog.finale {
  width: min(100vw - 1rem, (100dvh - 6.5rem) * 1.71, 80rem);
  max-width: none;
  max-height: calc(100dvh - 1rem);
  padding: 0;
  border-color: #ffffff1f;
  background: #070a14;

  canvas { display: block; width: 100%; height: auto; outline: none }
  p { margin: 0.5rem 0 0; font: italic 1rem var(--font-heading); text-align: center }

  footer {
    display: flex;
    flex-wrap: wrap;
    justify-content: center;
    gap: 0.5rem;
    margin: 0;
    padding: 0.75rem;
  }
}

/* A drag that reaches a dialog's end goes on to pan a zoomed page, but never to reload it. */
dialog { overscroll-behavior: auto }
:root:has(:modal) { overscroll-behavior: contain }

dialog > header { display: flex; align-items: center; justify-content: space-between }
dialog h2 { margin: 0; font: 400 1.6rem var(--font-heading) }

dialog.album {
  --ground: #1c1a17;
  width: min(100vw - 1rem, 54rem);
  max-width: none;
  background: var(--ground);
  scroll-padding-block: 5rem 1rem;

  /* The list is long, so Close stays in view. */
  > header {
    position: sticky;
    top: 0;
    z-index: 1;
    background: var(--ground);
    box-shadow: 0 -0.6rem 0 1rem var(--ground);
  }

  ul {
    display: grid;
    grid-template-columns: repeat(auto-fill, minmax(min(11rem, 45%), 1fr));
    gap: 0.9rem 0.75rem;
    padding: 0;
    list-style: none;
  }

  li { margin: 0 }
  li button { display: grid; grid-template-columns: 100%; gap: 0; width: 100%; text-align: start }
  strong { margin-top: 0.4rem; font: 1.1rem var(--font-heading) }
  .perfect { color: var(--gold) }

  .portrait {
    display: flex;
    align-items: end;
    justify-content: center;
    gap: 2px;
    height: 5.5rem;
    padding: 0.7rem 0.4rem;
    border-radius: 0.6rem;
    background: linear-gradient(var(--sky), var(--mist));

    span { width: calc(var(--size) * 2.1rem) }
  }

  button:hover .portrait { filter: brightness(1.12) }
  [aria-current="true"] .portrait { box-shadow: inset 0 0 0 3px var(--gold) }

  @media (width <= 32rem) { padding-inline: 0.8rem }
}

dialog.album .wild {
  header { display: flex; flex-wrap: wrap; align-items: baseline; gap: 0 1rem; margin-top: 1.4rem }
  h3 { margin: 0; font: 400 1.25rem var(--font-heading) }
  p { margin: 0; font-size: 0.9rem }
  ul { grid-template-columns: repeat(10, minmax(0, 1fr)); gap: 0.35rem; margin-block: 0.6rem 0 }
  b { display: flex; align-items: center; gap: 0.15rem; font: 1.1rem var(--font-heading) }
  svg { width: 0.8rem; height: 0.8rem }

  .tile {
    display: grid;
    place-content: center;
    justify-items: center;
    min-height: 3rem;
    border: 1px dashed #ffffff40;
    border-radius: 0.5rem;
    font-size: 0.68rem;
    line-height: 1.2;
    white-space: nowrap;
  }

  .crossed { border: 1px solid var(--sky); background: color-mix(in srgb, var(--sky) 40%, #000) }
  .perfect svg { fill: currentColor }
  button:hover .tile { background-color: #ffffff24 }
  [aria-current="true"] .tile { border: 1px solid var(--gold); box-shadow: 0 0 0 2px var(--gold) }

  @media (max-width: 44rem) { ul { grid-template-columns: repeat(5, minmax(0, 1fr)) } }
}

dialog.help {
  width: min(100vw - 1rem, 36rem);

  ol { padding-left: 1.3rem }
  li { margin-block: 0.45rem }
  strong { color: var(--gold) }
}

/* There are no keys to tell a finger about. */
@media (hover: none) { dialog.help dl.shortcuts { display: none } }

/*
 * The layouts of the faces, the coach (which is the advice and the gauge) and the tools. Every
 * window gets exactly one, and none builds on another. A window is low up to 30rem.
 *
 *   Width, in rem   to 32    to 45     to 54     to 60     more
 *   Tall            Column   Stacked   Stacked   Stacked   Wide
 *   Low             Column   Corner    Block     Strip     Strip
 *
 * layout.tests tries each size named here, and the pixel after it.
 */

/* Wide: one row, with the coach in the middle of the window. */
@media (height > 30rem) and (width > 60rem) {
  .hud {
    grid-template: "faces coach tools" / 1fr minmax(0, 36rem) 1fr;
    padding-inline: 1.25rem;

    nav { display: flex; justify-self: end }
  }
}

/* Stacked: the coach has a row to itself. */
@media (height > 30rem) and (32rem < width <= 60rem) {
  .hud {
    grid-template: "coach coach" "faces tools" / auto 1fr;
    row-gap: 0.7rem;
    padding-inline: 0.9rem;

    nav { display: flex; justify-self: end }
  }
}

/* Strip: one row, in which the coach takes all that the others leave. */
@media (height <= 30rem) and (width > 54rem) {
  .hud {
    grid-template: "faces coach tools" / auto 1fr auto;
    padding-inline: 0.9rem;

    nav { display: flex; justify-self: end }
  }
}

/* Block: the tools are three by two, since six in a row would crowd out the gauge's label. */
@media (height <= 30rem) and (45rem < width <= 54rem) {
  .hud {
    grid-template: "faces coach tools" / auto 1fr auto;
    padding-inline: 0.9rem;

    nav { display: grid; grid-template-columns: repeat(3, auto); justify-self: end }
  }
}

/* Corner: the tools are three by two, and the faces go under the coach, beside their tally. */
@media (height <= 30rem) and (32rem < width <= 45rem) {
  .hud {
    grid-template: "coach tools" "faces tools" / 1fr auto;
    row-gap: 0.2rem;
    padding-inline: 0.9rem;

    nav { display: grid; grid-template-columns: repeat(3, auto); justify-self: end }

    .roster {
      display: flex;
      align-items: end;
      justify-content: center;
      gap: 0.8rem;
      margin-top: 0.4rem;

      ul { margin: 0; gap: 0.35rem }
    }
  }
}

/* Column: each has a row to itself, and the faces are beside their tally. */
@media (width <= 32rem) {
  .hud {
    grid-template: "faces" "coach" "tools" / 100%;
    justify-items: center;
    row-gap: var(--tight-gap, 0.6rem);
    padding-inline: 0.5rem;

    nav { display: flex }
    .coach { width: 100% }
    .roster { display: flex; align-items: end; gap: 0.8rem; ul { margin: 0; gap: 0.35rem } }
  }
}

/*
 * Smaller sizes, for Corner, and for a Column that's low or at most 22rem wide. There all of it has
 * to fit under the gibbon on the tip, even if the advice takes three lines.
 */
@media (width <= 22rem), (height <= 30rem) and (width <= 45rem) {
  .hud { --tight-gap: 0.2rem }
  .advice { font-size: 0.95rem; line-height: 1.15 }
  .gauge { margin-top: 0.4rem }
  .roster li { width: calc(var(--size) * min(1.5rem, 7vw)) }
}
