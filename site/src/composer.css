main {
  --control: 1.9rem;
  display: grid;
  grid-template:
    "billing desk" auto
    "title desk" auto
    "stage desk" minmax(0, 1fr)
    "boards desk" auto
    "judgment desk" auto
    / minmax(0, 1fr) clamp(30rem, 42vw, 42rem);
}

.billing { grid-area: billing; display: flex; flex-wrap: wrap; align-items: center; gap: 0 0.75rem; padding: 1rem 1.5rem 0.5rem }
h2 { margin: 0 auto 0 0; outline: none }

.spotlight { grid-area: stage; padding: 0.5rem 1.5rem 0; border-bottom: 3px solid var(--floor) }

.form { display: contents }

.title { grid-area: title; display: flex; align-items: center; gap: 0.75rem; padding: 0 1.5rem; font-weight: 600 }
.title input { flex: 1; min-width: 0; max-width: 36rem; color: var(--cream); font: 700 1.1rem var(--font-heading) }

.boards { grid-area: boards; padding: 0.75rem 1.5rem }
.desk { grid-area: desk; display: grid; align-content: start; gap: 1rem; overflow-y: auto; padding: 1rem 1.25rem; border-left: 1px solid var(--line); background: var(--night) }

.judgment { grid-area: judgment; display: flex; flex-wrap: wrap; align-items: center; gap: 0.5rem; padding: 0.75rem 1.5rem; border-top: 1px solid var(--line) }

/* It keeps its height whatever it says, so that nothing moves under the pointer. */
.verdict { display: flex; flex: 1; align-items: center; min-height: 2.5rem; margin: 0; color: var(--dim); font-size: 1rem; line-height: 1.2 }
.playable { color: var(--brass); font: 700 1.35rem / 1.2 var(--font-heading) }
.stuck { color: var(--stuck) }

.copied { margin: 0; color: var(--dim); font-size: 0.8rem }
.uncopied { flex: 100%; gap: 0.2rem; color: var(--dim); font-size: 0.8rem; font-weight: 400 }

@media (height >= 48rem) {
  main { --control: 2.2rem }
}

/* With less room the controls scroll as one, and the stack and the verdict stay in sight. */
@media (width < 62rem) or (height < 36rem) {
  main {
    --control: 2.25rem;
    grid-template: "billing" auto "stage" minmax(0, 2fr) "form" minmax(0, 5fr) "judgment" auto / minmax(0, 1fr);
  }

  .billing { padding: 0.3rem 0.75rem 0 }
  .billing button { height: 2rem; min-height: 0; padding-block: 0 }
  h2 { font-size: 1.4rem }
  .spotlight { padding: 0 0.75rem }
  .form { grid-area: form; display: flex; flex-direction: column; gap: 1rem; overflow-y: auto; padding: 0.75rem; background: var(--night) }
  .title, .boards, .desk { flex: none; overflow: visible; padding: 0; border: 0 }
  .judgment { gap: 0.3rem; padding: 0.4rem 0.75rem }
  .judgment :global(svg) { display: none }
  .stuck { font-size: 0.875rem }
  .playable { font-size: 1.2rem }

  @media (orientation: landscape) {
    main { grid-template: "billing form" auto "stage form" minmax(0, 1fr) "judgment form" auto / minmax(0, 1fr) minmax(0, 1.3fr) }
  }
}
