.theater { display: grid; grid-template-rows: auto minmax(0, 1fr); height: 100dvh; min-height: 29rem }

header { display: flex; align-items: center; gap: 0.5rem; padding: 0.6rem 1.5rem; border-bottom: 1px solid var(--line) }
h1 { margin: 0 auto 0 0; color: var(--brass); font-size: 1.25rem; white-space: nowrap }

main { display: grid; grid-template: minmax(0, 1fr) / minmax(0, 1fr) clamp(19rem, 36vw, 42rem) }
.house, .desk { display: grid; grid-template: auto minmax(0, 1fr) auto / minmax(0, 1fr) }
.desk { border-left: 1px solid var(--line); background: var(--night) }

.billing, .asked { padding: 1.25rem 1.5rem 0 }
.billing { position: relative }
hgroup { margin: 0 }
hgroup p { max-width: 46rem; color: var(--dim); font-size: 1rem }

/* A title is shown as it was typed, and may be one long word. */
h2 { white-space: pre-wrap; overflow-wrap: anywhere }

/* Thirty wide letters take two lines, and nothing may take more of the stage's room. */
h2.composed { display: -webkit-box; -webkit-box-orient: vertical; -webkit-line-clamp: 2; overflow: hidden; font-size: clamp(1.4rem, 2.4vw, 2.2rem); line-height: 1.25 }

main.curtain { display: flex; flex-direction: column; align-items: center; justify-content: center; gap: 1rem; padding: 1.5rem; text-align: center }
.curtain > * { max-width: 30rem; margin: 0 }
.curtain p { color: var(--dim); font-size: 1rem }

.unfold { display: none; position: absolute; top: 0.25rem; right: 0.25rem; min-height: 1.75rem; padding-block: 0; color: var(--dim) }
.about { background: var(--night) }
.about h3 { margin: 0 }
.about p { margin: 0.4rem 0 1rem; color: var(--cream); font-size: 1rem }

.spotlight { display: grid; grid-template-rows: minmax(0, 1fr) auto; padding-top: 0.5rem; transition: --beam 1.2s }
.spotlight.lit { --beam: #d9963cb0 }

/* The caption is written along the floor. */
.caption {
  margin: 0;
  padding: 0.45rem;
  border-top: 3px solid var(--floor);
  background: linear-gradient(#2d2015, #1d1610);
  color: #cdbb9c;
  text-align: center;
}

.caption b { color: var(--brass) }

.moves { padding: 0.25rem 1.5rem 1rem }
.playback { padding: 0 1rem 1rem }
.legend { max-width: 24rem; margin: 0 auto 0.75rem; color: var(--dim); text-align: center; text-wrap: balance }

/* The dial is as large a square as will fit. */
.clock { display: grid; place-content: center; padding: 1rem; container-type: size }
.clock > :global(*) { width: min(100cqw, 100cqh) }

@media (width < 48rem) or (height < 36rem) or ((orientation: portrait) and (height < 62rem)) {
  header { gap: 0; padding: 0.25rem 0.75rem }
  h1 { font-size: 1.1rem }
  .billing, .asked { padding: 0.4rem 0.75rem 0 }
  h2 { font-size: 1.4rem }
  hgroup p { font-size: 0.875rem; line-height: 1.3 }
  .spotlight { padding-top: 0 }
  .caption { padding: 0.15rem; font-size: 0.8rem }
  .clock { padding: 0.3rem }
  .legend { font-size: 0.8rem }
  .moves, .playback { padding: 0 0.75rem 0.5rem }
}

/* On a narrow screen the stage is above the dial, and the moves stay in reach at the bottom. On a
   short one, it's beside the dial and the moves run under both. */
@media (width < 42rem) or ((orientation: portrait) and (width < 62rem)) or (height < 36rem) {
  .theater { min-height: 38rem; grid-template-columns: minmax(0, 1fr) }
  .house, .desk { display: contents }

  /* The stage's least height keeps the arrows of four storeys 24 px tall. */
  main {
    grid-template:
      "billing billing" auto
      "asked asked" auto
      "stage stage" minmax(13.75rem, 1fr)
      "clock clock" minmax(0, 1.15fr)
      "playback playback" auto
      "moves moves" auto
      / minmax(0, 1fr) 6.5rem;
  }

  .billing { grid-area: billing }
  .asked { grid-area: asked }
  .spotlight { grid-area: stage }
  .clock { grid-area: clock; background: var(--night) }
  .playback { grid-area: playback; padding-inline: 0.25rem; background: var(--night) }

  .moves {
    grid-area: moves;
    position: sticky;
    bottom: 0;
    z-index: 1;
    border-top: 1px solid var(--line);
    background: var(--ink);
  }

  @media (height < 56rem) {
    .legend { display: none }
    .unfold { display: inline-flex }
    hgroup h2 { margin-right: 5rem }

    /* About has it in full. */
    h2.composed { display: block; white-space: pre; line-height: 1.15; text-overflow: ellipsis }
  }

  /* With less height still, the dial's buttons stand beside it. */
  @media (height < 48rem) {
    main {
      grid-template:
        "billing billing" auto
        "asked asked" auto
        "stage stage" minmax(13.75rem, 1fr)
        "clock playback" minmax(0, 1.15fr)
        "moves moves" auto
        / minmax(0, 1fr) 6.5rem;
    }

    hgroup p { display: none }
    .billing, .asked { padding-top: 0.2rem }
    .moves { padding-bottom: 0.3rem }
    header { padding-block: 0.1rem }
    header :global(button), .moves :global(:is(button, a)) { min-height: 2.25rem; padding-block: 0 }
    .playback { display: grid; align-content: center; padding: 0 0.75rem 0 0 }
    .playback :global(.buttons > button) { flex: 100%; height: auto; padding-block: 0.3rem; white-space: normal }
  }
}

@media (width >= 40rem) and (height < 36rem) {
  .theater { min-height: 22rem }

  main {
    grid-template:
      "billing asked asked" auto
      "stage asked asked" auto
      "stage clock playback" minmax(0, 1fr)
      "moves moves moves" auto
      / minmax(0, 7fr) minmax(0, 4fr) 6.5rem;
  }

  .asked { background: var(--night) }
  .moves { display: grid; grid-template-columns: minmax(0, 1fr) auto; gap: 1rem; padding-bottom: 0 }
}
