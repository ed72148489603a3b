ul { display: flex; flex-wrap: wrap; gap: 0.1rem 1.1rem; margin: 0.3rem 0 0; padding: 0; list-style: none }
li { margin: 0; font: 700 1.1rem / 1.4 var(--font-heading) }

li::before { content: "◌" / ""; display: inline-block; width: 1.15em; font-family: var(--font-sans) }
li.met::before { content: "✓" / "Done:" }

@media (width < 62rem) or (height < 36rem) {
  h3 { display: none }
  ul { gap: 0 0.8rem; margin: 0 }
  li { font-size: 0.95rem }
}

/* Five parts fit on two lines of a phone. */
@media (width < 26rem) or (height < 28rem) {
  ul { column-gap: 0.6rem }
  li { font-size: 0.875rem; line-height: 1.3 }
}
